.shirt {
  --fill: var(--cloth);
  fill: none;
  stroke: var(--ink);
  stroke-width: 1.5;
  stroke-linejoin: round;
  stroke-linecap: round;
}

.changed { --fill: var(--new-soft); --tint: var(--new-soft); --thread: var(--new-text) }
.lit { --fill: var(--lit); --tint: var(--lit); --thread: var(--ink) }

.cloth { fill: var(--fill); transition: fill 0.15s }
.tint { fill: var(--tint, transparent); stroke: none }
.seam-band { stroke: var(--tint, transparent); stroke-width: 9; stroke-linecap: butt }
.inside { fill: var(--cloth-inside) }
.label { fill: var(--cloth); stroke-width: 0.8 }
.fold { stroke-width: 0.8; opacity: 0.5 }
.pleat { stroke-width: 1.1 }
.stitch { stroke: var(--thread, var(--ink)); stroke-width: 0.9; stroke-dasharray: 3 2.5; stroke-linecap: butt }
.shirt-button { fill: var(--cloth); stroke-width: 1.1 }
.cufflink { fill: var(--ink) }

.section { fill: none; stroke: var(--ink); stroke-width: 3; stroke-linecap: round; stroke-linejoin: round }
.section .far { stroke: var(--bar) }
.section .thread { stroke: var(--slow); stroke-width: 1.5 }
