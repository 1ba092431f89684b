/* The report at the end of a game. */

.report { grid-template-rows: auto 1fr }
.report .cut { padding-top: 8px; row-gap: 6px }

.verdict {
  flex: 1;
  gap: 10px;
  outline: none;

  h2 { font-size: 1.6rem; line-height: 1.15 }
}

.stars { color: #c98d0a; font-size: 2.2rem; line-height: 1 }
.outcome { display: flex; gap: 6px; font-weight: 600 }
.outcome svg { flex: none; margin-top: 3px }

.keepsake { display: flex; flex: 1; min-height: 150px; overflow: hidden; border-radius: 8px }
.keepsake :is(text, .flag, .tether, .plan-mark, .rain) { display: none }

.years { justify-content: center; padding-block: 4px }
.years :is(td, th) { height: auto; padding-block: 1px; background: var(--sheet) }

.section .sown { font-size: 10px; font-weight: 500; text-anchor: start }
.sheaf { fill: var(--crop); transform-box: fill-box; transform-origin: bottom; animation: rise 1s ease-out }
.tally { fill: transparent }
.shelf { stroke: var(--faint-ink) }
.old-ground { stroke: var(--red); stroke-width: 0.6; opacity: 0.7 }

.key-harvest { --key: var(--crop) }
.key-lost { --key: #f6cdbd }
.key-peat { --key: #5d4030 }
.key-groundwater { --key: #5d8598 }
.key-clay { --key: #c2ab84 }

@keyframes rise { from { scale: 1 0 } }
