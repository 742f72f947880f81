.felt { padding-block: 6px }
.lane { height: auto; min-height: var(--lane-height) }
.yours { grid-area: yours }
.rivals { grid-area: rivals }

.stacks {
  display: grid;
  grid-template-columns: var(--row-width) 1fr var(--row-width);
  align-items: center;
  padding-inline: var(--inset);
}

.legend { display: flex; justify-content: center; align-items: center; gap: 6px; color: var(--soft); font-size: 0.85rem }

.slot { position: relative; width: var(--card-width); border-radius: var(--card-radius) }
.moved { box-shadow: 0 0 0 3px var(--gold) }
.beaten { filter: var(--beaten) }

/* A card that was hidden keeps the color of its back. */
.was-hidden { --paper: #f9dce2 }
.unseen { display: flex; padding: 0.15em; border-radius: 50%; color: var(--cream); background: #8c2b49 }
.slot .unseen { position: absolute; right: 3%; bottom: 2%; font-size: max(10px, var(--card-width) * 0.17) }

.middle { gap: 2px; padding-inline: 6px; font-size: 0.85rem; line-height: 1.2; text-align: center }
.leader { font-weight: 700 }
.middle > p { font-size: inherit }

mark {
  padding: 0 0.3em;
  border-radius: 0.3em;
  color: #2a1e02;
  background: var(--gold);
  box-decoration-break: clone;
  font-weight: 700;
}

.story {
  min-height: 104px;
  padding: 8px 18px;
  border-radius: 14px;
  background: #0a131f;
  box-shadow: inset 0 0 0 1px var(--line);
}

h3 { color: var(--gold); font-size: 1.25rem }
.story p { font-size: 0.93rem; line-height: 1.3 }
.hindsight { color: var(--mint) }

@media (width < 860px) {
  .stacks { grid-template-columns: auto 1fr auto; font-size: 0.8rem }
  .lane { grid-template-rows: 1fr 1fr }
  .middle { padding-inline: 6px 0; font-size: 0.8rem }

  /* What happened goes first, where it needn't be scrolled to. */
  .story { order: -1; min-height: 122px; padding: 6px 10px }
  h3 { font-size: 1.1rem }
  .story p { font-size: 0.8rem }
}
