/* Its height doesn't follow its contents, so the facade stays still under the pointer. */
.inspector {
  display: flex;
  flex: none;
  align-items: center;
  gap: 8px 16px;
  height: 7rem;
  padding: 6px 14px;
  overflow-y: auto;
  outline: none;
}

.invitation { flex: 1; margin: 0; color: var(--muted-foreground); text-align: center }
.details { flex: 1; min-width: 0; margin: auto 0 }
h2 { display: flex; align-items: center; gap: 10px; margin: 0; font-size: 1.1rem; white-space: nowrap }
h2 svg { flex: none; width: 26px; overflow: visible }
h2 small { overflow: hidden; color: var(--muted-foreground); font: 0.8rem var(--font-sans); text-overflow: ellipsis }
.verdict { margin: 2px 0; font-size: 0.85rem; overflow-wrap: anywhere }
dl { display: grid; grid-template-columns: auto minmax(0, 1fr); gap: 0 10px; margin: 0; font-size: 0.76rem }
dt { color: var(--muted-foreground) }
dd { margin: 0; overflow: hidden; font-family: var(--font-pasted); text-overflow: ellipsis; white-space: nowrap }

@media (width < 44rem) {
  .inspector { flex-direction: column; align-items: stretch; height: auto; padding: 12px 14px }
}
