.scene { border: 1px solid var(--rule); border-radius: 14px }
.scene .sky { fill: light-dark(#d9e7ec, #24323c) }
.scene .far-hill { fill: light-dark(#bccfc4, #2b4040) }
.scene .hill { fill: light-dark(#9fb993, #33503d) }
.scene .turf { fill: light-dark(#6e9160, #47693f) }
.scene .soil { fill: light-dark(#e4d9c3, #332d25) }
.scene .room { fill: light-dark(#f9e8c8, #4a3b28) }
.scene .loft { fill: light-dark(#dccbac, #352c21) }
.scene .timber { fill: #8c6640 }
.scene .rafter { stroke: #74522f; stroke-width: 12 }
.scene .slates { stroke: #566069; stroke-width: 9; stroke-dasharray: 26 1.5 }
.scene .gutter { fill: light-dark(#3d454c, #7b868f) }
.scene .furniture { fill: none; stroke: #8c6640; stroke-width: 5; stroke-linecap: round }
.scene .furniture :first-child { stroke-width: 2 }
.scene .lamp { fill: #3f7565; stroke: none }
.scene .jug { fill: #6f94b3; stroke: none }
.scene .place { font-family: var(--font-heading); font-size: 1.25em; font-style: italic }

.rain { stroke: var(--water); stroke-width: 1.5; stroke-linecap: round; opacity: 0.55 }
.vapor { fill: var(--water); opacity: 0.28 }

@media (prefers-reduced-motion: no-preference) {
  .vapor circle { animation: drift 3.5s ease-in-out 4 alternate }
}

@keyframes drift { to { translate: -6px -9px } }

.marks .wet { fill: #1769aa66 }
.marks .bank { fill: light-dark(#8a7450, #5d4d35) }

.marks .stream {
  fill: none;
  stroke: var(--water);
  stroke-width: 5;
  stroke-linecap: round;
  stroke-dasharray: 9 10;
}

.marks [data-stain="patch"] { fill: #8a5a22b3 }
.marks [data-stain="mold"] { fill: #1f2a22 }
.marks [data-stain="beads"] { fill: var(--water) }

.zone rect {
  fill: color-mix(in srgb, var(--good) 25%, transparent);
  stroke: var(--good);
  stroke-width: 2;
  stroke-dasharray: 7 5;
}

.scene .stripped rect {
  fill: color-mix(in srgb, var(--bad) 50%, transparent);
  stroke: var(--bad);
  stroke-width: 3;
}

.scene .stripped text { fill: var(--bad) }

:is(.marks, .zone, .stripped) text {
  stroke: var(--panel);
  stroke-width: 5;
  stroke-linejoin: round;
  paint-order: stroke;
  font-size: 1.1em;
  font-weight: 600;
}
