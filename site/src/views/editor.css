.editor { width: 62rem; max-width: calc(100vw - 1.5rem); --code-min-height: 15rem; --code-max-height: 46dvh }
.halves { display: grid; grid-template-columns: minmax(0, 1fr) 20rem; align-items: start; gap: 20px }
.stack { --gap: 12px; min-width: 0 }
.clear { margin-inline-end: auto }
.carry-over { display: flex; flex-wrap: wrap; align-items: center; gap: 4px 16px; padding: 10px 14px; border-radius: 10px; background: var(--highlight) }
.carry-over label { margin: 0 }
.problems { max-height: 6rem; margin: 0; padding: 0; overflow-y: auto; font-size: 0.85rem; list-style: none }
.guide { display: block; margin: 0; padding: 12px 14px 2px; border-radius: 10px; background: var(--secondary) }
dt { color: var(--foreground); font: 0.82rem/1.4 var(--font-pasted) }
dd { margin: 0 0 10px; color: var(--muted-foreground); font-size: 0.8rem }
.preview { width: 100%; height: 13rem; border-radius: 10px; background: var(--sky) }

@media (width < 50rem) {
  .halves { grid-template-columns: minmax(0, 1fr) }
}
