/* On a narrow screen the panels stack, and the map pans sideways so that it stays big enough to tap. */

@media (max-width: 1200px) {
  .warning-bar { height: 42px }
}

@media (max-width: 1000px) {
  .board, .report {
    display: flex;
    flex-direction: column;
    padding-inline: 8px;

    aside { display: contents }
  }

  .stage { order: -2 }
  .inspector, .verdict { flex: none; order: -1; min-height: 0 }
  .pan .scene { min-width: 720px; aspect-ratio: 1.6 }
  .forecast svg { max-width: 420px }
}

@media (max-width: 600px) {
  .top-bar {
    padding-inline: 10px;

    h1 { order: -2; margin-right: auto; font-size: 1.25rem }
    .clock { --gap: 4px; order: -1 }
    .clock .segmented button { padding-inline: 6px }
    .menu { margin-left: auto }
  }

  .goals { order: 1; gap: 4px }
  .goals li { padding-inline: 7px; font-size: 12px }
  .goals svg { display: none }
  .advice-bar { min-height: 66px; font-size: 14px }

  /* Most of the sea is cropped, so that the mills are in view from the start. */
  .pan .scene { margin-left: -130px }

  /* The report's cross section starts scrolled to its right-hand end, where the fields are. */
  .report [role=tabpanel] { direction: rtl }
  .report .section { direction: ltr; min-width: 860px }
  .years :is(td, th) { min-width: 0; padding-inline: 2px; font-size: 12px }
  .years th, .years th * { height: auto; white-space: normal; text-align: right }
  .wind-vane { top: 6px; right: 6px; font-size: 12px }
  .wind-vane svg { width: 64px }
}

@media (max-width: 374px) {
  .warning-bar { height: 58px }
}
