.hop, .gap { display: contents; }
button { font-size: 0.85rem; }

@media screen {
  .folded { display: none; }
}

@media print {
  .gap, button { display: none; }
}
