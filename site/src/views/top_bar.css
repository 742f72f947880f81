header { display: flex; align-items: center; justify-content: end; gap: 2px; height: 48px; padding: 0 16px 0 24px }
h1 { margin-right: auto; font-size: 1.3rem; white-space: nowrap }
em { color: var(--coral); font-weight: 400 }
button { color: var(--soft) }
button:hover { color: var(--cream); background: rgb(255 255 255 / 0.1) }

@variant phone {
  header { height: 44px; padding: 0 4px 0 12px }
  h1 { font-size: 1.15rem }
  h1 ~ button { padding-inline: 10px }
  h1 ~ button span { display: none }
}
