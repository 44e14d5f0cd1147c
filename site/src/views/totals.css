.totals, .sum, .figure { display: flex; align-items: center }

.totals {
  flex-wrap: wrap;
  justify-content: space-between;
  gap: 8px 24px;
  padding: 6px 18px 6px 6px;
  border: 1px solid var(--border);
  border-radius: 14px;
  background: var(--card);
}

p { margin: 0; white-space: nowrap }
strong { font-size: 1.4rem; font-variant-numeric: tabular-nums }
.sum { gap: 6px 16px }
.figure { gap: 10px }
.figure svg { width: 30px; overflow: visible }
.billed { white-space: nowrap }
.figure .billed svg { display: inline; width: 1.5em; margin-inline: 1px 4px; vertical-align: -0.15em }
.sign { color: var(--muted-foreground); font-size: 1.2rem }

.answers { display: flex; gap: 6px }
.answers p { flex: 1; padding: 2px 16px; border-radius: 10px; font-weight: 600; text-align: center }
.answers strong { font-size: 1.8rem }
.bill { background: var(--primary); color: var(--primary-foreground) }
.returns { background: var(--return-visit) }

@media (width < 78rem) {
  .totals { column-gap: 12px; font-size: 0.8rem }
  .sum { column-gap: 8px }
  .figure { gap: 7px }
  .figure svg { width: 24px }
  strong { font-size: 1.2rem }
}

@media (width < 44rem) {
  .totals { gap: 0; padding: 8px }
  .answers { width: 100%; margin-bottom: 6px }
  .sum { display: grid; grid-template-columns: 1fr 1fr; gap: 0 8px; width: 100%; padding-left: 6px }
  .figure:has(.billed) { white-space: normal }
  .sign { display: none }
}
