.sun { fill: light-dark(#ffd866, #f1eed8) }
.cloud { fill: light-dark(#fff, #3a4470); opacity: 0.85 }
.skyline { fill: light-dark(#8fb3d140, #0c102855) }
.road { fill: light-dark(#46506b, #171b2c) }
.pavement { fill: light-dark(#cfc6bb, #4a4d63) }
.trunk { fill: #7a5236 }
.leaves { fill: light-dark(#5cab5e, #2f6a48) }
.wall { fill: light-dark(#d98a62, #7a4b3e) }
.cornice { fill: light-dark(#b9653f, #5e362e) }

.door {
  fill: light-dark(#1d5c63, #e5b85c);
  stroke: light-dark(#fbe9cf, #442720);
  stroke-width: 2;
}

text { text-anchor: middle; font-weight: 700 }
.drop-number, .column-number { fill: #fff }
.bar { fill: #0b7a75; stroke: #9fe8de; stroke-width: 0.08em }
.floor-number { fill: light-dark(#27405c, #c6d0ee) }

.office {
  fill: light-dark(#4a3526, #f0e6dc);
  stroke: var(--paint);
  stroke-width: 4;
  stroke-linejoin: round;
  paint-order: stroke;
  font-size: 10.5px;
  font-weight: 600;
}

rect[class*="paint-"] { fill: var(--paint) }
.paint-0 { --paint: light-dark(#fff3dc, #55483f) }
.paint-1 { --paint: light-dark(#eee6e0, #49474f) }
.paint-2 { --paint: light-dark(#ffe0cf, #5e4442) }
.paint-3 { --paint: light-dark(#f3f1cd, #4c4e3e) }
.paint-4 { --paint: light-dark(#fde4e8, #54414f) }
