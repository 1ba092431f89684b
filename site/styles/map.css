/* What stands on the map or lies over it: mills, markers and the wind vane. */

.map text { text-anchor: middle; font-size: 16px; font-weight: 700; pointer-events: none }
.map [role=button] { cursor: pointer; outline: none }

.plot-button {
  .outline { fill: transparent; stroke-width: 3.5; stroke-linejoin: round }
  &:hover .outline { fill: #fff3 }
  &.chosen .outline { stroke: #fff }
  &:focus-visible .outline { stroke: var(--ink) }
}

.plot-name {
  fill: #fff;
  stroke: #1b2c44b0;
  stroke-width: 4;
  stroke-linejoin: round;
  paint-order: stroke;

  &.sinking { stroke: var(--red); stroke-width: 7 }
}

.name-reach { fill: transparent; cursor: pointer }

.plan-mark {
  pointer-events: none;

  rect { fill: var(--sheet); stroke: var(--ink); stroke-width: 1.2 }
  .arrow { fill: none; stroke: var(--ink); stroke-width: 2 }
}

.current path { fill: none; stroke: #fff; pointer-events: none; animation: current 1s linear infinite }

.mill {
  .reach { fill: transparent }
  .yard { fill: #dccb9d; stroke: #8b7848; stroke-width: 1.5 }
  .race { fill: #b4bfc4; stroke: var(--ink); stroke-width: 1.2; pointer-events: none }
  .thatch { fill: #7d6647 }
  &:hover .thatch { fill: #a08357 }
  &.chosen .yard { stroke: #fff; stroke-width: 5 }
  &:focus-visible .reach { stroke: var(--ink); stroke-width: 3 }
  &.turning .race { fill: #d5f3ff }
}

/* Two rotations add up to the faster speed, since changing one's duration would make it jump. */
.sails, .sails > g { animation: sails 3.2s linear infinite paused }
.turning .sails, .racing .sails > g { animation-play-state: running }
.sails { fill: #fff6e0; stroke: #4d3320; stroke-width: 1.2; pointer-events: none }

.offer, .mill-flag { cursor: pointer }
.tether { stroke: var(--ink); stroke-width: 2.5; stroke-linecap: round; pointer-events: none }

.flag {
  text { fill: #fff }
  &.primary rect { fill: var(--delft); stroke: #fff; stroke-width: 2 }
  &.warning rect { fill: var(--amber) }
  &.danger rect { fill: var(--red) }
}

.wind-vane {
  position: absolute;
  top: 10px;
  right: 10px;
  display: flex;
  align-items: center;
  gap: 6px;
  padding: 2px 8px;
  border-radius: 10px;
  background: #fffcf3e0;
  pointer-events: none;

  svg { width: 104px }
  circle { fill: #fff; stroke: var(--rule) }
  path { fill: var(--delft) }
  text { text-anchor: middle; font-size: 13px; fill: var(--faint-ink) }
  p { width: 8.6em }
  strong { display: block }
}

@keyframes sails { to { rotate: 360deg } }
@keyframes current { from { translate: 0 7px } to { translate: 0 -7px } }
