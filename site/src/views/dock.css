footer {
  display: flex;
  align-items: center;
  gap: 8px 24px;
  min-height: 92px;
  padding: 10px 18px;
  border-radius: 14px;
  background: var(--night);
  box-shadow: inset 0 0 0 1px var(--line);
}

.words { flex: 1 }
h2 { color: var(--gold); font-size: 1.35rem }
p { color: var(--soft); font-size: 0.93rem; line-height: 1.35 }
.notice { min-height: 0; color: var(--cream); font-weight: 700 }

/* A warning is never scrolled out of sight. */
footer:has(.warnings) { position: sticky; bottom: 0; z-index: 5 }

.warnings > :global(*) {
  display: flex;
  align-items: center;
  gap: 8px;
  color: var(--coral);
  font: 700 0.85rem / 1.15 var(--font-sans);
}

.buttons { display: flex; gap: 8px }
button { min-height: 46px; white-space: nowrap }
.primary { min-width: min(2 * var(--card-width), 170px); font-size: 1rem }

@variant compact {
  p { font-size: 0.8rem }
  .buttons { flex-wrap: wrap; gap: 5px }
  button { min-height: 42px; padding-inline: 9px }
  .primary { flex: auto }
}

@variant upright {
  footer { flex-direction: column; align-items: stretch; padding: 8px 10px 10px }
  h2 { font-size: 1.1rem }
  p { min-height: 2.7em }
  .primary { min-width: 0 }
}

@variant small-phone {
  footer { padding-inline: 7px }
  .buttons { gap: 4px }
  button { padding-inline: 5px; font-size: 0.8rem }
  .primary { font-size: 0.9rem }
}

@variant narrow-and-tall {
  footer { position: sticky; bottom: 0; z-index: 5 }
}

/* On a phone on its side, the bar has the same height at every step, so nothing needs scrolling to. */
@variant sideways {
  footer { gap: 10px; min-height: var(--bar-height); padding: 2px 10px }
  h2 { font-size: 1rem; line-height: 1.2 }
  p { line-height: 1.1 }
  .primary { min-width: 6rem }
}
