.rail { stroke: light-dark(#27405c55, #fff4); stroke-width: 5; stroke-linecap: round }
.rope { stroke: light-dark(#3a4a6b, #aab6dc); stroke-width: 1.5; opacity: 0.55 }
.rope.slid { stroke: #f06400; stroke-width: 3; opacity: 1 }
.tag { --face: #fff; --ink: #27405c; cursor: grab; outline: none }
.tag:active { cursor: grabbing }
.tag.slid { --face: #c74e00; --ink: #fff }
.reach { fill: transparent }
.face { fill: var(--face); stroke: #27405c; stroke-width: 1.2 }
.tag:hover .face, .tag:focus-visible .face { stroke: light-dark(#27405c, #ffe14d); stroke-width: 3 }
.tag path { fill: none; stroke: var(--ink); stroke-width: 1.5; stroke-linecap: round; opacity: 0.6 }
.tag text { fill: var(--ink); font-weight: 700; text-anchor: middle }

@media (prefers-reduced-motion: no-preference) {
  .rope, .tag { transition: translate 0.14s ease-out }
}
