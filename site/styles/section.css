/* The cross section. */

.panel.cut {
  flex-flow: row wrap;
  align-items: center;
  gap: 0 16px;
  padding-block: 2px 8px;

  [role=tablist] { width: auto; margin: 0; border: 0 }
  [role=tab] { min-height: 28px; padding-block: 2px }
  [role=tabpanel] { flex: 100%; margin: 0; padding: 0; overflow-x: auto }
}

.section {
  display: block;
  width: 100%;
  min-width: 720px;
  background: linear-gradient(transparent, #d9ecf3 60%);

  rect { transition: y 0.5s linear, height 0.5s linear; shape-rendering: crispEdges }
  text { font-size: 11.5px; font-weight: 600; text-anchor: middle; fill: var(--ink) }
  .axis { font-weight: 400; text-anchor: end; fill: var(--faint-ink) }
  .sea-line { stroke: var(--deep-water); stroke-dasharray: 2 5; opacity: 0.6; transition: d 0.5s linear }
  .groundwater { opacity: 0.62 }
  .lost { fill: #f6cdbd; stroke: var(--red); stroke-dasharray: 4 3 }
  .parched .ring { fill: #d9a94f }
  .stalks { stroke: color-mix(in srgb, var(--crop), #000 15%); stroke-dasharray: 2 4 }
  .mill-side text { text-anchor: start }
  &.paused .sails { animation-play-state: paused }
  .stalled { fill: var(--red) }
}
