/* The dialogs. */

.wide-dialog {
  width: 52rem;
  max-width: calc(100vw - 24px);
  background: var(--paper);
  color: var(--ink);

  > h2 { margin-bottom: 8px; outline: none; font-size: 1.6rem; color: var(--delft) }
  h3 { font-size: 1.15rem }
}

/* The warning is the only guard on the one save. So it doesn't scroll away, and messages, which are
   drawn over dialogs, make way for it. */
.at-stake { position: sticky; z-index: 1; top: -16px; box-shadow: 0 0 0 8px var(--paper) }
.page:has(.at-stake) .toasts { visibility: hidden }

/* A button that gets the focus is scrolled clear of the warning. */
dialog:has(.at-stake) { scroll-padding-top: 90px }

.cards {
  display: grid;
  grid-template-columns: repeat(auto-fit, minmax(200px, 1fr));
  gap: 10px;
  margin-top: 14px;
}

.district {
  p { flex: 1 }
  svg { border-radius: 6px; background: #d9ecf3 }
  .best { font-weight: 600 }
}

.undoing { grid-column: 1 / -1 }

.crops {
  min-width: 0;

  :is(td, th) { min-width: 0; padding-inline: 3px; background: var(--sheet) }
}

@media (min-width: 601px) {
  .crops { grid-column: span 2 }
}

@media (max-width: 600px) {
  .crops :is(td, th) { padding-inline: 1px; font-size: 11px }
}
