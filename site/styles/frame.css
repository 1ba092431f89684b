/* The page's frame: the top bar, and where each part of the board goes. */

.page {
  display: flex;
  flex-direction: column;
  min-height: 100dvh;
  background: var(--paper);
  color: var(--ink);
}

h1, h2, h3, p { margin: 0 }
h2, h3 { font-family: var(--font-heading) }

.top-bar {
  display: flex;
  flex-wrap: wrap;
  align-items: center;
  gap: 6px 14px;
  padding: 8px 16px;

  h1 { font-size: 1.6rem; font-style: italic; color: var(--delft) }
  p { display: flex; align-items: center; gap: 6px; font-weight: 600 }
  #date { min-width: 10.2em }
  .menu { --gap: 0px }
  .play { min-width: 6.5em }
}

.goals {
  display: flex;
  flex-wrap: wrap;
  gap: 6px;
  margin: 0 auto 0 0;
  padding: 0;

  li {
    display: flex;
    align-items: center;
    gap: 5px;
    margin: 0;
    padding: 2px 10px;
    border-radius: 99px;
    background: var(--sheet);
    font-size: 13px;
  }
}

.met { color: var(--green) }
.missed { color: var(--red) }

.board, .report {
  display: grid;
  flex: 1;
  grid-template: minmax(440px, 1fr) auto / minmax(0, 1fr) 300px;
  gap: 10px;
  padding: 0 12px 12px;

  aside { display: flex; flex-direction: column; grid-area: 1 / 2 / 3; gap: 10px }
}

.stage {
  position: relative;
  display: flex;
  flex-direction: column;
  overflow: hidden;
  border: 1px solid var(--rule);
  border-radius: 12px;
  background: var(--sheet);
}

.outdoors { position: relative; display: flex; flex: 1 }
.pan { display: flex; flex: 1; overflow-x: auto }

.advice-bar {
  display: flex;
  align-items: center;
  gap: 10px;
  padding: 3px 14px;
  line-height: 1.25;

  /* It has room for its longest advice, so that the map doesn't move under the pointer. */
  min-height: 42px;

  p { flex: 1 }
  &.prompting { background: #fbe9b7; font-weight: 600 }
}

/* It keeps room for the longest warning even while there's none. In a wider font, the warning would
   hang over the sky, and still not move the map. */
.warning-bar {
  z-index: 1;
  display: grid;
  height: 26px;
  line-height: 1.25;

  p { align-content: center; padding: 2px 14px; background: #fbe0d8; color: #8c2015 }
}

.toolbar {
  position: absolute;
  z-index: 1;
  inset: auto 10px 10px;
  display: flex;
  flex-wrap: wrap-reverse;
  align-items: center;
  gap: 6px 14px;
  pointer-events: none;

  [role=group] { display: flex; gap: 6px; pointer-events: auto }
  button { padding-inline: 10px; background: var(--sheet); box-shadow: 0 1px 3px #0004; font-weight: 600 }
  [aria-pressed=true] { background: var(--delft); color: #fff }
}

.crop-icon { flex: none; width: 19px; height: 20px }

#seed-bill {
  padding: 2px 10px;
  border-radius: 99px;
  background: var(--sheet);
  font-size: 13px;
  font-weight: 600;

  &.too-much { background: var(--red); color: #fff }
}

/* Messages keep to the left of the panels, so that they don't cover the water book. They stand side
   by side, so that as many as can show at once fit under the tools. */
.toasts {
  --toasts-inset: auto 330px 16px 12px;
  display: flex;
  flex-wrap: wrap;
  place-content: flex-end;
  align-items: flex-end;
  column-gap: 8px;
  width: auto;
  pointer-events: none;
}

.toast { width: 336px; max-width: calc(50% - 4px); pointer-events: auto }

/* In a window that's too narrow or too short for the whole board, scrolling would bring the tools
   under the messages. So there the tools stay along the bottom, and messages stay above them. The
   board is taller where the top bar wraps, and on a touch screen, whose text is larger. */
@media (max-width: 1000px), (max-height: 799px),
  (max-width: 1279px) and (max-height: 899px), (pointer: coarse) and (max-height: 899px) {
  :root { --dock: 48px }
  html { scroll-padding-bottom: var(--dock) }
  .board { padding-bottom: calc(var(--dock) + 12px) }
  .toasts { --toasts-inset: auto 330px calc(var(--dock) + 8px) 12px }

  .toolbar {
    position: fixed;
    z-index: 2;
    inset: auto 0 0;
    flex-wrap: nowrap;
    height: var(--dock);
    padding-inline: 12px;
    border-top: 1px solid var(--rule);
    background: var(--paper);
    pointer-events: auto;
  }
}

/* Four messages have to fit above the tools in the shortest window, and under them on a tablet. */
@media (max-height: 499px), (min-width: 1001px) and (pointer: coarse) {
  .toast { margin-top: 4px; padding-block: 5px; font-size: 14px; line-height: 1.25 }
}
