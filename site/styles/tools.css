/* The tools and the messages, which have to keep off each other. There are three layouts below, and
   each builds on the one before it. No other file places either. */

/* In a large window, the tools lie on the map, and messages stand below them. */

.toolbar {
  position: absolute;
  z-index: 1;
  inset: auto 10px 10px;
  display: flex;
  flex-wrap: wrap-reverse;
  align-items: center;
  gap: 6px 14px;
  pointer-events: none;

  [role=group] { display: flex; gap: 6px; pointer-events: auto }
  button { padding-inline: 10px; background: var(--sheet); box-shadow: 0 1px 3px #0004; font-weight: 600 }
  [aria-pressed=true] { background: var(--delft); color: #fff }
}

.crop-icon { flex: none; width: 19px; height: 20px }

#seed-bill {
  padding: 2px 10px;
  border-radius: 99px;
  background: var(--sheet);
  font-size: 13px;
  font-weight: 600;

  &.too-much { background: var(--red); color: #fff }
}

/* Messages keep to the left of the panels, so that they don't cover the water book. They stand side
   by side, so that as many as can show at once fit under the tools. */
.toasts {
  --clearance: 8px;
  --from-left: var(--board-margin);
  --from-right: calc(var(--board-margin) + var(--panels-width) + var(--board-gap) + var(--clearance));
  --from-bottom: 16px;
  --toasts-inset: auto var(--from-right) var(--from-bottom) var(--from-left);
  display: flex;
  flex-wrap: wrap;
  place-content: flex-end;
  align-items: flex-end;
  column-gap: 8px;
  width: auto;
  pointer-events: none;
}

.toast { width: 336px; max-width: calc(50% - 4px); pointer-events: auto }

/* Four messages have to fit above the tools in the shortest window, and under them on a tablet. */
@media (max-height: 499px), (min-width: 1001px) and (pointer: coarse) {
  .toast { margin-top: 4px; padding-block: 5px; font-size: 14px; line-height: 1.25 }
}

/* In a window that's too narrow or too short for the whole board, scrolling would bring the tools
   under the messages. So there the tools are docked along the bottom, and messages stay above them.
   The board is taller where the top bar wraps, and on a touch screen, whose text is larger. */
@media (max-width: 1000px), (max-height: 799px),
  (max-width: 1279px) and (max-height: 899px), (pointer: coarse) and (max-height: 899px) {
  :root { --dock: calc(48px + var(--second-row, 0px)); scroll-padding-bottom: var(--dock) }
  .page .board { padding-bottom: calc(var(--dock) + var(--board-margin)) }
  .toasts { --from-bottom: calc(var(--dock) + var(--clearance)) }

  .toolbar {
    position: fixed;
    z-index: 2;
    inset: auto 0 0;
    flex-wrap: nowrap;
    height: var(--dock);
    padding-inline: var(--board-margin);
    border-top: 1px solid var(--rule);
    background: var(--paper);
    pointer-events: auto;
  }
}

/* At the width where narrow.css stacks the panels, messages can use the whole window, and the dock
   gets a second row for the plans' cost. Its buttons then shrink with the window. */
@media (max-width: 1000px) {
  :root { --second-row: 30px }
  .toasts { --from-left: var(--clearance); --from-right: var(--clearance) }
  .toast { max-width: 100% }

  .toolbar {
    display: grid;
    grid-template: 18px 46px / auto auto;
    align-content: center;
    justify-content: center;
    gap: 3px 10px;
    padding-inline: 6px;

    [role=group] { grid-row: 2 }
  }

  #seed-bill { grid-area: 1 / 1 / 2 / 3; justify-self: center; padding-block: 0; line-height: 18px }
}

@media (max-width: 840px) {
  .toolbar { justify-content: stretch }
  .toolbar [role=group] { gap: 3px }
  .toolbar button { flex: auto; flex-direction: column; gap: 1px; height: 46px; padding: 0 1px; font-size: 11px }
}

@media (max-width: 374px) {
  .toolbar { column-gap: 6px; padding-inline: 4px }
  .toolbar [role=group] { gap: 2px }
  .toolbar button { font-size: 10px }
}
