.felt { margin: 0 auto; padding-block: 6px }

.stacks {
  display: grid;
  grid-template-columns: var(--row-width) 1fr var(--row-width);
  align-items: center;
  padding-inline: var(--inset);
}

.legend { display: flex; justify-content: center; align-items: center; gap: 6px; color: var(--soft); font-size: 0.85rem }

.slot { position: relative; width: var(--card-width); border-radius: var(--card-radius) }
.moved { box-shadow: 0 0 0 3px var(--gold) }

/* A card that was hidden keeps the color of its back. */
.was-hidden { --paper: #f9dce2 }
.unseen { display: flex; padding: 0.15em; border-radius: 50%; color: var(--cream); background: #8c2b49 }
.slot .unseen { position: absolute; right: 3%; bottom: 2%; font-size: max(10px, var(--card-width) * 0.17) }

.leader { font-weight: 700 }
.leader, .deed { font-size: inherit }

mark {
  display: inline-block;
  padding: 0 0.3em;
  border-radius: 0.3em;
  color: #2a1e02;
  background: var(--gold);
  font-weight: 700;
}

.remarks {
  display: flex;
  align-items: center;
  gap: 16px;
  min-height: 98px;
  padding: 6px 18px;
}

.remarks, .story, .best-split { border-radius: 14px; background: #0a131f }
.story { flex: 1 }
h3 { color: var(--gold); font-size: 1.2rem; line-height: 1.2 }
.story p { font-size: 0.93rem; line-height: 1.3 }
.pointer { display: none }
.hindsight { color: var(--mint) }

.best-split { display: grid; grid-template-columns: repeat(3, auto); gap: 2px 14px }
.best-split .slot { width: calc(var(--card-width) * 0.5); min-width: 34px }
h4 { grid-column: 1 / -1; margin: 0; color: var(--gold); font-size: 0.8rem; line-height: 1.1 }
figure { margin: 0 }
.cards { display: flex; gap: 3px }
figcaption { width: 0; min-width: 100%; margin: 2px 0 0; color: var(--soft); font-size: 0.78rem; line-height: 1.15 }
figcaption b { color: var(--cream) }

/* This goes by the width alone. A look back scrolls, so a window that's wide but short has room for
   the story below the lanes. */
@variant narrow {
  .stacks { grid-template-columns: auto 1fr auto; font-size: 0.8rem }

  /* What happened goes first, where it needn't be scrolled to. */
  .remarks { display: contents }
  .story { order: -1; min-height: 122px; padding: 6px 10px }
  h3 { font-size: 1.1rem }
  .story p { font-size: 0.8rem }
  .pointer { display: block }

  .best-split { grid-template-columns: 1fr; gap: 6px; padding: 8px var(--inset) }
  .best-split .slot { width: var(--card-width); min-width: 0 }
  h4 { font-size: 1rem }
  figure { display: flex; align-items: center; gap: 10px }
  figcaption { flex: 1; min-width: 0; font-size: 0.8rem }
  figcaption b { display: block }
}

@variant sideways {
  .story { min-height: 84px }
}
