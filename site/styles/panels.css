/* The panels beside the map. */

.panel {
  display: flex;
  flex-direction: column;
  gap: 7px;
  padding: 10px 14px;
  border: 1px solid var(--rule);
  border-radius: 12px;
  background: var(--sheet);

  h2 { font-size: 1.1rem; color: var(--delft) }
  .segmented { width: 100% }
  .segmented button { flex: 1 }
}

/* It has room for a field's longest panel, so that the map doesn't move from click to click. */
.inspector { flex: 1; min-height: 340px; outline: none }

.first-steps { display: grid; gap: 8px; margin: 0; padding-left: 1.3em }

.figures {
  display: block;
  margin: 0;

  div { display: flex; align-items: baseline; justify-content: space-between; padding: 1px 0 }
  dt { color: var(--faint-ink); font-weight: 400 }
  dd { margin: 0; font-weight: 600; font-variant-numeric: tabular-nums }
}

.gauge {
  position: relative;
  height: 8px;
  margin-bottom: 4px;
  border-radius: 4px;

  &.wetness { background: linear-gradient(90deg, #d9a94f 25%, #86b957 0 60%, #579672 0 80%, var(--water) 0) }
  &.lift { background: linear-gradient(90deg, var(--water) 80%, var(--red) 0) }

  span {
    position: absolute;
    top: -4px;
    width: 4px;
    height: 16px;
    margin-left: -2px;
    border-radius: 2px;
    background: var(--ink);
    transition: left 0.4s;
  }
}

.plan {
  display: flex;
  align-items: center;
  gap: 10px;

  > span { color: var(--faint-ink) }
  .segmented { flex: 1; width: auto }
  .segmented button { flex: auto; padding-inline: 4px }
}

#last-year { line-height: 1.3 }

.chores {
  display: flex;
  align-items: center;
  gap: 14px;

  .stack { --gap: 8px; flex: 1 }
}

.rose {
  display: grid;
  flex: none;
  place-items: center;
  width: 108px;
  height: 108px;
  border-radius: 50%;
  background: var(--paper);

  > * { grid-area: 1 / 1 }

  button {
    justify-content: center;
    width: 28px;
    height: 28px;
    min-height: 0;
    border-radius: 50%;
    font-size: 11px;
    font-weight: 600;
    text-align: center;
    transform: rotate(var(--angle)) translateY(-39px) rotate(calc(-1 * var(--angle)));
  }

  .windward { box-shadow: 0 0 0 3px var(--gold) }
  [aria-pressed=true] { background: var(--delft); color: #fff }
  .needle { width: 14px; height: 40px; background: var(--ink); clip-path: polygon(50% 0, 100% 90%, 50% 72%, 0 90%) }
}

.forecast {
  .tide { fill: var(--deep-water) }
  .shower { fill: #8fa8bd }
  .basin-line { stroke: var(--gold); stroke-width: 2 }
  .wind-mark { fill: var(--ink); font-size: 11px; font-weight: 600 }
}

.legend {
  display: flex;
  flex-wrap: wrap;
  gap: 0 12px;
  color: var(--faint-ink);
  font-size: 12px;

  span::before {
    content: "";
    display: inline-block;
    width: 10px;
    height: 10px;
    margin-right: 4px;
    background: var(--key);
  }

  .key-rain { --key: #8fa8bd }
  .key-sea { --key: var(--deep-water) }
  .key-basin { --key: var(--gold) }
}

.water-book {
  .sides { display: grid; grid-template-columns: 1fr 1.1fr; gap: 14px }
  .total { border-top: 1px solid var(--ink) }
}
