.frame { overflow: hidden; border: 1px solid var(--border); border-radius: 14px; background: var(--card) }
.side-by-side { height: clamp(35rem, 100dvh - 9.5rem, 64rem) }
.lists { display: grid; grid-template-columns: repeat(auto-fit, minmax(17rem, 1fr)); gap: 12px }
.stage { display: flex; flex-direction: column; height: 100% }
.picture { height: min(72vw, 70dvh) }
.side-by-side .picture { flex: 1; height: auto; min-height: 0 }
.empty { flex: 1; place-content: center; border: 0; border-radius: 0; background: var(--sky) }

/* A printout has the drawing and the statement, which are what the manager needs. */
@media print {
  .lists, .frame :global(:is(.list-pane, .inspector, .prompts, .zoomable-buttons)) { display: none !important }
  .side-by-side, .picture { position: relative; height: 26rem }
  .side-by-side { contain: paint }
  .side-by-side .stage { position: fixed; inset: 0; z-index: 9 }
}
