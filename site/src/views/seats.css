.seats {
  --portrait-size: 54px;

  display: grid;
  grid-template-columns: var(--row-width) 1fr var(--row-width);
  align-items: center;
  padding-inline: var(--inset);
}

.seat { display: flex; align-items: center; gap: 12px }
.your-chip { flex: none; width: var(--portrait-size) }

.purse { display: grid; line-height: 1.15; white-space: nowrap }
.purse span { color: var(--soft); font-size: 0.8rem }
.purse strong { color: var(--gold); font: 700 1.6rem / 1 var(--font-heading) }

q {
  padding: 7px 12px;
  border-radius: 14px 14px 14px 3px;
  background: rgb(255 255 255 / 0.1);
  font: italic 1rem / 1.15 var(--font-heading);
  animation: speak 0.4s ease-out;
}

.progress { display: grid; justify-items: center; gap: 4px; color: var(--soft); font-size: 0.85rem }
ol { display: flex; gap: 3px; margin: 0; padding: 0; list-style: none }

li {
  width: 2.9em;
  height: 1.7em;
  margin: 0;
  border-radius: 1em;
  background: rgb(0 0 0 / 0.35);
  font: 700 0.78rem / 1.7 var(--font-sans);
  text-align: center;
}

li button {
  position: relative;
  display: block;
  width: 100%;
  height: 100%;
  min-height: 0;
  padding: 0;
  border-radius: inherit;
  color: inherit;
  font: inherit;
  text-align: center;
  box-shadow: inset 0 0 0 1px currentColor;

  &:hover { background: rgb(255 255 255 / 0.16) }

  /* A finger gets more to aim at than the figure. */
  &::after { content: ""; position: absolute; inset: -18px -1.5px -6px }
}

.playing { box-shadow: inset 0 0 0 1.5px var(--gold) }

@keyframes speak {
  from { opacity: 0; translate: -8px 0 }
}

/* The rival's remark shares a row's width with its portrait and its stack. */
@media (width < 1000px) {
  q { font-size: 0.8rem }
}

/* This goes by the width alone. In a short window the seats are scrolled away, so if it's wide they
   keep their size, and the rival's remark. */
@variant narrow {
  .seats { --portrait-size: 34px; grid-template-columns: auto 1fr auto }
  .seat { gap: 7px; font-size: 0.8rem }
  .purse strong { font-size: 1.15rem }
  .purse span { font-size: 0.68rem }
  li { width: 2.4em; font-size: 0.62rem }
  q { display: none }
}

/* Your chip is only an ornament, so it's the first thing to go, usually below 380px. */
@media (width < 23.75em) {
  .your-chip { display: none }
}

/* With large text, the hand counter needs a line of its own. */
@variant large-text {
  .seats { grid-template-columns: auto auto; justify-content: space-between }
  .progress { grid-area: 2 / 1 / auto / -1 }
}
