.top-bar { display: flex; flex-wrap: wrap; align-items: center; justify-content: space-between; gap: 6px 16px }
hgroup { display: flex; flex-flow: row wrap; align-items: baseline; gap: 0 14px; min-width: 0 }
h1 { margin: 0; font-size: 1.6rem; white-space: nowrap }
p { margin: 0; font-size: 1.05rem; overflow-wrap: anywhere }
.row { --gap: 4px }

@media (width < 44rem) {
  hgroup { gap: 0 10px }
  h1 { font-size: 1.35rem }
  p { font-size: 0.95rem }
}

@media print {
  .row { display: none }
}
