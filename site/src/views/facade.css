.facade {
  container-type: size;
  height: 100%;
  min-height: 0;
  overflow: hidden;
  user-select: none;
  background: var(--sky);
}

/* In their usual corner, the buttons would cover the last drops' numbers. */
.facade :global(.zoomable-buttons) { inset: 4px 4px auto auto; scale: 0.8; transform-origin: top right }

svg { width: 100cqw; height: 100cqh; overflow: visible }
.stray { fill: #9459e833; stroke: #9459e8; stroke-width: 2; stroke-dasharray: 4 3 }
.window { cursor: pointer; outline: none }
.halo { fill: transparent; stroke: transparent; stroke-width: 3 }
.window:hover .halo { stroke: light-dark(#1c254166, #fff8) }
.window.lit .halo, .window:focus-visible .halo { fill: #ffe14d; stroke: light-dark(#1c2541, #fff) }
