/* The dialogs. */

.wide-dialog {
  width: 52rem;
  max-width: calc(100vw - 24px);
  background: var(--paper);
  color: var(--ink);

  > h2 { margin-bottom: 8px; outline: none; font-size: 1.6rem; color: var(--delft) }
  h3 { font-size: 1.15rem }
}

/* The warning is the only guard on the one save. So it doesn't scroll away, and messages, which are
   drawn over dialogs, make way for it. */
.at-stake {
  --dialog-padding: 24px; /* This is what Stet's look gives a dialog. */
  --ring: 8px;
  position: sticky;
  z-index: 1;

  /* A ring of paper hides what scrolls under it. Sticking is measured from inside the dialog's
     padding, so this lifts the ring to the dialog's very edge. */
  top: calc(var(--ring) - var(--dialog-padding));
  box-shadow: 0 0 0 var(--ring) var(--paper);
}

.page:has(.at-stake) .toasts { visibility: hidden }

/* A button that gets the focus is scrolled clear of the warning. That's tallest on a phone, where its
   two lines take 70px, and its ring 8px on each side. The other 4px are to spare. */
dialog:has(.at-stake) { scroll-padding-top: 90px }

.cards {
  display: grid;
  grid-template-columns: repeat(auto-fit, minmax(200px, 1fr));
  gap: 10px;
  margin-top: 14px;
}

.district {
  p { flex: 1 }
  svg { border-radius: 6px; background: #d9ecf3 }
  .best { font-weight: 600 }
}

.undoing { grid-column: 1 / -1 }

.crops {
  min-width: 0;

  :is(td, th) { min-width: 0; padding-inline: 3px; background: var(--sheet) }
}

@media (min-width: 601px) {
  .crops { grid-column: span 2 }
}

@media (max-width: 600px) {
  .crops :is(td, th) { padding-inline: 1px; font-size: 11px }
}
