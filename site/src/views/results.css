.card { --gap: 14px; border-radius: 14px }
header, h2, h3, p { margin: 0 }
.body { display: grid; grid-template-columns: 22rem minmax(0, 1fr); align-items: start; gap: 20px }
.result { padding: 16px 18px; border-radius: 12px; break-inside: avoid }
.result h3 { font-size: 0.9rem }
.result strong { font: 700 2.3rem/1.25 var(--font-heading) }
.result p { font-size: 0.85rem }
.to-bill { background: light-dark(#d5f7f0, #123d39) }
.billed-extras { background: light-dark(#efe4ff, #33245a); overflow-wrap: anywhere }
.return-visit { background: var(--return-visit) }
.out-of-reach { background: var(--destructive-soft) }
ul { margin: 10px 0 0; padding: 0; list-style: none }
li { margin: 0; padding: 6px 0; border-top: 1px solid #a5603c44; font: 0.85rem var(--font-pasted) }
.flag { margin-right: -8px; padding: 2px 8px; border-radius: 1em; background: var(--glass); color: var(--mark) }

@media screen {
  .offices { max-height: 32.5rem }
  .billed-extras ul, .out-of-reach ul { max-height: 15rem; overflow-y: auto }
}

/* On a phone an office and its floor take one row, and its counts another. */
@media (width < 44rem) {
  .offices { margin: 0; padding: 0 }
  .offices :global(:is(table, thead, tbody)) { display: block; width: 100% !important; min-width: 0 !important }
  .offices :global(thead) { position: sticky; top: 0; z-index: 1; background: var(--card) }

  .offices :global(tr) {
    display: grid;
    grid-template-columns: repeat(5, minmax(0, 1fr));
    padding: 6px 0;
    border-bottom: 1px solid var(--border);
  }

  .offices :global(:is(th, td)) {
    width: auto !important;
    min-width: 0;
    max-width: none !important;
    height: auto;
    padding: 1px 8px 1px 0;
    border: 0;
    box-shadow: none;
    white-space: nowrap;
  }

  .offices :global(:is(th, td):first-child) { grid-column: span 4; overflow: hidden; font-weight: 600; text-overflow: ellipsis }
  .offices :global(td:nth-child(2))::before { content: "Floor "; color: var(--muted-foreground); font-size: 0.72rem }
  .offices :global(th button) { gap: 0; max-width: none; margin: 0; padding-inline: 0; font-size: 0.72rem }
  .offices :global(th svg) { width: 10px }
}

@media (width >= 44rem) {
  .offices { margin: 0; padding: 0; border: 1px solid var(--border); border-radius: 12px }
  .offices :global(:is(th, td):first-child) { padding-inline-start: 16px }
  .offices :global(:is(th, td):nth-child(n + 3)) { padding-inline: 4px 20px }

  /* The last count is as wide as the others, or it would take all of the spare room. */
  .offices :global(th:last-child) { width: 100px }
}

@media (width < 77rem) {
  .body { grid-template-columns: minmax(0, 1fr) }
  .body > .stack { display: grid; grid-template-columns: repeat(auto-fit, minmax(16rem, 1fr)) }
}

@media print {
  .card { padding: 0; border: 0 }
  button { display: none }

  /* A long list goes below the other results, and runs on over the sheets. */
  .billed-extras { order: 1; grid-column: 1 / -1; break-inside: auto }
  .billed-extras ul { columns: 18rem }
  .billed-extras li { break-inside: avoid }

  /* On paper a heading's sorting arrow comes after it, and would push it off its numbers. */
  .offices :global(th svg) { display: none }
}
