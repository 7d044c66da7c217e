import ./sample

test "the sample season reads back as it was written" {
  written = Saved { entries: sample.season() }
  expect read(json.encode(written)) == written
}

test "a book whose weights have been tampered with isn't read" {
  text = json.encode(Saved { entries: sample.season() })
  expect read(text.replace(`"loss":13600`, `"loss":13599`)) is none
}

expect read(`{}`) is none
expect read("apricots") is none
