.pot { display: flex; align-items: center; justify-content: center; gap: 10px }
svg { min-width: 0; height: 44px; overflow: visible }
p { display: grid; flex: none; min-width: 84px; line-height: 1.05; white-space: nowrap }
small { color: var(--soft); font-size: 0.68rem; letter-spacing: 0.09em; text-transform: uppercase }
.total { color: var(--gold); font: 700 1.9rem / 1 var(--font-heading) }

.coin { stroke: rgb(0 0 0 / 0.45); stroke-width: 0.7; animation: drop 0.35s ease-out }
.pile-0 { fill: #e2ab38 }
.pile-1 { fill: #d2574a }
.pile-2 { fill: #4a86c9 }
.inlay { fill: none; stroke: var(--cream); stroke-width: 1.6; stroke-dasharray: 3.5 4.3 }

@keyframes drop {
  from { opacity: 0; transform: translateY(-16px) }
}

@variant compact {
  .pot { flex-direction: column; gap: 3px; text-align: center }
  svg { height: 30px }
  .total { font-size: 1.5rem }
}
