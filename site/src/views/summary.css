.summary { --portrait-size: 96px; display: grid; justify-items: center; gap: 12px; text-align: center }
h2 { color: var(--gold); font-size: 2rem; line-height: 1.1; outline: none }
p { color: var(--soft); font-size: 1rem }
.ledger { width: 100% }
.ledger :global(:is(tr, th, td)) { background: none }
.ledger :global(td:last-child) { color: var(--gold); font-weight: 700 }
.row-link { display: inline-flex; align-items: center; gap: 4px; color: var(--gold) }
.row button { min-width: 130px; min-height: 44px }

@variant small-phone {
  .ledger :global(:is(th, td)) { padding-inline: 4px }
}

@variant large-text {
  .ledger :global(th) { font-size: 0.7rem }
}
