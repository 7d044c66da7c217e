<!doctype html>
<html lang="en">
<head>
  <meta charset="utf-8">
  <meta name="viewport" content="width=device-width, initial-scale=1">
  <title>Apricot Lot Trace Book</title>
  <link rel="icon" href="/apricot.svg">
  %SCRIPTS%
  %STYLES%
</head>
<body></body>
</html>
