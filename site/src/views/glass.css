.pane { fill: var(--glass); stroke: #0003; transition: fill 0.35s }
.shine { fill: #fff; opacity: 0.22 }

.mark {
  fill: none;
  stroke: var(--mark);
  stroke-width: 2.4;
  stroke-linecap: round;
  stroke-linejoin: round;
}

.repeat rect { fill: var(--glass) }
.repeat .ring { fill: none; stroke: var(--glass); stroke-width: 3.5 }
.repeat text { fill: var(--mark); font-size: 11px; font-weight: 800; text-anchor: middle }
