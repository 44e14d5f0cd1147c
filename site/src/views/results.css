.card { --gap: 14px; border-radius: 14px }
header, h2, h3, p { margin: 0 }
.body { display: grid; grid-template-columns: 22rem minmax(0, 1fr); align-items: start; gap: 20px }
.result { padding: 16px 18px; border-radius: 12px; break-inside: avoid }
.result h3 { font-size: 0.9rem }
.result strong { font: 700 2.3rem/1.25 var(--font-heading) }
.result p { font-size: 0.85rem }
.to-bill { background: light-dark(#d5f7f0, #123d39) }
.return-visit { background: var(--return-visit) }
.out-of-reach { background: var(--destructive-soft) }
ul { margin: 10px 0 0; padding: 0; list-style: none }
li { margin: 0; padding: 6px 0; border-top: 1px solid #a5603c44; font: 0.85rem var(--font-pasted) }
.flag { margin-right: -8px; padding: 2px 8px; border-radius: 1em; background: var(--glass); color: var(--mark) }

@media screen {
  .offices { max-height: 32.5rem }
  .out-of-reach ul { max-height: 14rem; overflow-y: auto }
}

/* On a phone the rows become cards, which need no frame. */
@media (width >= 44rem) {
  .offices { margin: 0; padding: 0; border: 1px solid var(--border); border-radius: 12px }
  .offices :global(:is(th, td):first-child) { padding-inline-start: 16px }
  .offices :global(:is(th, td):nth-child(n + 3)) { padding-inline: 4px 20px }

  /* The last count is as wide as the others, or it would take all of the spare room. */
  .offices :global(th:last-child) { width: 100px }
}

@media (width < 77rem) {
  .body { grid-template-columns: minmax(0, 1fr) }
  .body > .stack { display: grid; grid-template-columns: repeat(auto-fit, minmax(16rem, 1fr)) }
}

@media print {
  .card { padding: 0; border: 0 }
  button { display: none }
}
