.tools { display: flex; flex-wrap: wrap; align-items: center; gap: 2px 6px; padding: 3px 8px 7px 2.15rem }
.tools small { font-size: 0.76rem; overflow-wrap: anywhere }
.fix { color: var(--primary-text); font-weight: 600 }
.pasted { font-family: var(--font-pasted); overflow-wrap: anywhere }
p.pasted { margin: 0; padding: 8px 12px; border-radius: 8px; background: var(--secondary) }
