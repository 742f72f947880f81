/* On a phone on its side, a lane is too low for the wager to go under the pot. */
@variant sideways {
  .middle { grid-template-columns: auto 1fr; align-items: center; gap: 2px 4px; padding-bottom: var(--inset) }
  .middle > :global(:is(.pot, .pot + :last-child)) { grid-row: span 2 }
  .middle > :global(:only-child) { grid-column: span 2 }
}
