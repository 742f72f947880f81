/* On a phone on its side, a lane is too low for the wager to go under the pot. */
@media (width >= 35em) and (height <= 500px) {
  .middle { grid-template-columns: auto 1fr; align-items: center; gap: 2px 4px; padding-bottom: var(--inset) }
  .middle > :global(:is(.pot, .pot + :last-child)) { grid-row: span 2 }
  .middle > :global(:only-child) { grid-column: span 2 }
}
