/* The sky, the land and the water. The map and the cross section share these materials. */

.scene {
  position: relative;
  flex: 1;
  overflow: hidden;
  background: linear-gradient(transparent, #fff9) #bfe0ee;
  transition: background-color 2s;

  &.summer { background-color: #f7e3a6 }
  &.storm { background-color: #46566c }
  &.autumn { background-color: #efc9a4 }
  &.paused * { animation-play-state: paused !important }
}

.map { position: absolute; inset: 0; width: 100%; height: 100%; user-select: none }

.clouds { fill: #fff9; transition: fill 2s; animation: clouds 14s ease-in-out infinite alternate }
.storm .clouds { fill: #2d384a80 }

.rain {
  position: absolute;
  inset: -120px -60px 0 0;
  background: url(./rain.svg);
  pointer-events: none;
  transition: opacity 0.8s;
  animation: rain 0.35s linear infinite;
}

.clay { fill: #c2ab84 }
.peat { fill: #5d4030 }
.sod { fill: #5f9243 }
.ring { fill: #8fbf5f }
.shade { fill: #10182b; opacity: 0.24 }
.stone { fill: #a5a59d }
.brick { fill: #a9543b }
.house:nth-child(odd) .brick { fill: #6f4336 }
.roof { fill: #d8703a }
.slate { fill: #39424f }
.trim { fill: #fffaf0 }
.timber { fill: #4d3320 }
.footpath { stroke: #e8dab0; stroke-width: 4 }

.water { fill: var(--water) }
.water-side { fill: var(--deep-water) }
.sea .water { fill: #2f7fa8 }
.sea .water-side { fill: #1f5f88 }
:is(.sea, .gate_basin) .sod { fill: #dcc897 }
.flood { opacity: 0.8 }
.water, .water-side, .afloat, .gate path { transition: d 0.6s linear, transform 0.6s linear }

.waves { fill: none; stroke: #fff8; stroke-width: 2; animation: drift 2.5s ease-in-out infinite alternate }
.ship { animation: roll 1.8s ease-in-out infinite alternate }
.doorway { fill: #bfe9fa }
.outflow { fill: none; stroke: #fff; stroke-width: 4; animation: outflow 0.8s linear infinite }

.turf { fill: #86b957; stroke: #5f9243; stroke-width: 1.2 }
.soil { fill: #6b6a35 }
.turf, .soil { transition: fill 1s }
.ditch { stroke: var(--water); stroke-width: 8 }
.ditch.reversed { stroke: #6f5fd0 }
.land.parched:not(.basin) {
  .turf { fill: #d2c070 }
  .soil { fill: #c79a58 }
  .ditch { stroke-width: 3.5 }
}
.land:is(.soggy, .flooded):not(.basin) {
  .turf { fill: #579672 }
  .soil { fill: #3f5a48 }
}
.cracks { fill: none; stroke: #5a3414; stroke-width: 1.6 }
.puddles { fill: var(--water); opacity: 0.85 }

.grain { --crop: #f7d25c; --stem: #e0b440 }
.hay { --crop: #b5dc8c; --stem: #33491f }
.tulips { --crop: #f7798a; --stem: #58b050 }

.plants {
  stroke-linecap: round;
  stroke-linejoin: round;

  .heads { fill: var(--crop); stroke: #2b2110; stroke-width: 0.6 }
  .stems { fill: none; stroke: var(--stem); stroke-width: 1.7 }
}

.crop.unsown { opacity: 0.7 }
.crop.drowned .heads { fill: none; stroke: #22262b; stroke-width: 1.4; stroke-dasharray: 2 2.5 }
.crop.drowned .stems { stroke: #22262b }

@keyframes rain { to { translate: -30px 120px } }
@keyframes clouds { to { translate: 50px } }
@keyframes drift { to { translate: 8px 2px } }
@keyframes roll { from { rotate: -4deg } to { rotate: 4deg } }
@keyframes outflow { from { translate: 8px } to { translate: -8px; opacity: 0.3 } }

@media (prefers-reduced-motion: reduce) {
  .page * { animation: none !important }
}
