.totals, .sum, .figure { display: flex; align-items: center }

.totals {
  flex-wrap: wrap;
  justify-content: space-between;
  gap: 8px 24px;
  padding: 6px 18px 6px 6px;
  border: 1px solid var(--border);
  border-radius: 14px;
  background: var(--card);
}

p { margin: 0; white-space: nowrap }
strong { font-size: 1.4rem; font-variant-numeric: tabular-nums }
.sum { gap: 6px 16px }
.figure { gap: 10px }
.figure svg { width: 30px; overflow: visible }
.sign { color: var(--muted-foreground); font-size: 1.2rem }

.bill {
  padding: 2px 20px;
  border-radius: 10px;
  background: var(--primary);
  color: var(--primary-foreground);
  font-weight: 600;
}

.bill strong { font-size: 1.8rem }

@media (width < 44rem) {
  .totals { padding: 8px }
  .bill { width: 100%; text-align: center }
  .sum { display: grid; grid-template-columns: 1fr 1fr; gap: 0 8px; width: 100%; padding-left: 6px }
  .sign { display: none }
}
