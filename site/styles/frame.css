/* The page's frame: the top bar, and where each part of the board goes. */

:root {
  --panels-width: 300px;
  --board-gap: 10px;
  --board-margin: 12px;
}

.page {
  display: flex;
  flex-direction: column;
  min-height: 100dvh;
  background: var(--paper);
  color: var(--ink);
}

h1, h2, h3, p { margin: 0 }
h2, h3 { font-family: var(--font-heading) }

.top-bar {
  display: flex;
  flex-wrap: wrap;
  align-items: center;
  gap: 6px 14px;
  padding: 8px 16px;

  h1 { font-size: 1.6rem; font-style: italic; color: var(--delft) }
  p { display: flex; align-items: center; gap: 6px; font-weight: 600 }
  #date { min-width: 10.2em }
  .menu { --gap: 0px }
  .play { min-width: 6.5em }
}

.goals {
  display: flex;
  flex-wrap: wrap;
  gap: 6px;
  margin: 0 auto 0 0;
  padding: 0;

  li {
    display: flex;
    align-items: center;
    gap: 5px;
    margin: 0;
    padding: 2px 10px;
    border-radius: 99px;
    background: var(--sheet);
    font-size: 13px;
  }
}

.met { color: var(--green) }
.missed { color: var(--red) }

.board, .report {
  display: grid;
  flex: 1;
  grid-template: minmax(440px, 1fr) auto / minmax(0, 1fr) var(--panels-width);
  gap: var(--board-gap);
  padding: 0 var(--board-margin) var(--board-margin);

  aside { display: flex; flex-direction: column; grid-area: 1 / 2 / 3; gap: var(--board-gap) }
}

.stage {
  position: relative;
  display: flex;
  flex-direction: column;
  overflow: hidden;
  border: 1px solid var(--rule);
  border-radius: 12px;
  background: var(--sheet);
}

.outdoors { position: relative; display: flex; flex: 1 }
.pan { display: flex; flex: 1; overflow-x: auto }

.advice-bar {
  display: flex;
  align-items: center;
  gap: 10px;
  padding: 3px 14px;
  line-height: 1.25;

  /* It has room for its longest advice, so that the map doesn't move under the pointer. */
  min-height: 42px;

  p { flex: 1 }
  &.prompting { background: #fbe9b7; font-weight: 600 }
}

/* It keeps room for the longest warning even while there's none. In a wider font, the warning would
   hang over the sky, and still not move the map. */
.warning-bar {
  z-index: 1;
  display: grid;
  height: 26px;
  line-height: 1.25;

  p { align-content: center; padding: 2px 14px; background: #fbe0d8; color: #8c2015 }
}
