.list-pane { display: flex; flex-direction: column; height: 100%; min-height: 0 }

header {
  display: flex;
  flex: none;
  align-items: center;
  justify-content: space-between;
  gap: 8px;
  min-height: 60px;
  padding: 0 12px 0 14px;
  border-bottom: 1px solid var(--border);
}

.empty { margin: 14px }
hgroup { gap: 0 }
h2 { margin: 0; font-size: 1rem; white-space: nowrap }
hgroup p { margin: 0; font-size: 0.78rem }
hgroup p.danger { color: var(--destructive) }
ol { position: relative; margin: 0; padding: 6px; overflow-y: auto; list-style: none }
li { min-height: 6px; margin: 0; border-radius: 8px }

.line {
  display: grid;
  grid-template-columns: 1.4rem minmax(0, 1fr);
  align-items: baseline;
  gap: 0 8px;
  width: 100%;
  padding: 5px 8px 5px 4px;
  border-radius: 8px;
  line-height: 1.35;
  text-align: start;
}

.line-number { color: var(--muted-foreground); font-size: 0.7rem; text-align: end }
.words { font: 0.82rem/1.4 var(--font-pasted); white-space: pre-wrap; overflow-wrap: anywhere }
.remark .words { color: var(--muted-foreground) }
small { grid-column: 2; color: var(--muted-foreground); font-size: 0.76rem; overflow-wrap: anywhere }
small.adjusted { color: light-dark(#a84200, #ffa863); font-weight: 600 }
small.warning { color: var(--warning) }
small.problem { color: var(--destructive) }
.problem :global(svg) { display: inline; margin-right: 4px; vertical-align: -2px }
.unreadable { margin: 2px 0; border: 1px dashed var(--destructive); background: var(--destructive-soft) }
.line:hover { background: var(--muted) }
.line[aria-pressed="true"] { background: var(--highlight); box-shadow: inset 0 0 0 2px #e3b400 }
