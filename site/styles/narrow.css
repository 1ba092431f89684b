/* On a narrow screen the panels stack, and the map pans sideways so that it stays big enough to tap. */

@media (max-width: 1200px) {
  .warning-bar { height: 42px }
}

@media (max-width: 1000px) {
  :root { --dock: 78px }

  .board, .report {
    display: flex;
    flex-direction: column;
    padding-inline: 8px;

    aside { display: contents }
  }

  .stage { order: -2 }
  .inspector, .verdict { flex: none; order: -1; min-height: 0 }
  .pan .scene { min-width: 720px; aspect-ratio: 1.6 }
  .forecast svg { max-width: 420px }

  .toasts { --toasts-inset: auto 8px calc(var(--dock) + 8px) 8px }
  .toast { max-width: 100% }

  .toolbar {
    display: grid;
    grid-template: 18px 46px / auto auto;
    align-content: center;
    justify-content: center;
    gap: 3px 10px;
    padding-inline: 6px;

    [role=group] { grid-row: 2 }
  }

  #seed-bill { grid-area: 1 / 1 / 2 / 3; justify-self: center; padding-block: 0; line-height: 18px }
}

@media (max-width: 840px) {
  .toolbar { justify-content: stretch }
  .toolbar [role=group] { gap: 3px }
  .toolbar button { flex: auto; flex-direction: column; gap: 1px; height: 46px; padding: 0 1px; font-size: 11px }
}

@media (max-width: 600px) {
  .top-bar {
    padding-inline: 10px;

    h1 { order: -2; margin-right: auto; font-size: 1.25rem }
    .clock { --gap: 4px; order: -1 }
    .clock .segmented button { padding-inline: 6px }
    .menu { margin-left: auto }
  }

  .goals { order: 1; gap: 4px }
  .goals li { padding-inline: 7px; font-size: 12px }
  .goals svg { display: none }
  .advice-bar { min-height: 66px; font-size: 14px }

  /* Most of the sea is cropped, so that the mills are in view from the start. */
  .pan .scene { margin-left: -130px }

  /* The report's cross section starts scrolled to its right-hand end, where the fields are. */
  .report [role=tabpanel] { direction: rtl }
  .report .section { direction: ltr; min-width: 860px }
  .years :is(td, th) { min-width: 0; padding-inline: 2px; font-size: 12px }
  .years th, .years th * { height: auto; white-space: normal; text-align: right }
  .wind-vane { top: 6px; right: 6px; font-size: 12px }
  .wind-vane svg { width: 64px }
}

@media (max-width: 374px) {
  .warning-bar { height: 58px }
  .toolbar { column-gap: 6px; padding-inline: 4px }
  .toolbar [role=group] { gap: 2px }
  .toolbar button { font-size: 10px }
}
