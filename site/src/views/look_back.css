.look-back {
  display: flex;
  flex-direction: column;
  gap: 0;
  width: 100%;
  max-width: none;
  height: 100dvh;
  max-height: none;
  margin: 0;
  padding: 0;
  border: none;
  border-radius: 0;
  background: radial-gradient(ellipse 85% 75% at 50% 42%, #27405c, #1a2c42 50%, #0a131f);
  overflow-y: auto;
  overscroll-behavior: contain;
}

.bar {
  position: sticky;
  top: 0;
  z-index: 1;
  display: flex;
  align-items: center;
  gap: 6px;
  padding: 4px 16px 4px 24px;
  background: #0a131f;
}

.bar h2 { margin: 0 auto 0 0; font-size: 1.3rem; white-space: nowrap }
small { margin-left: 0.4em; color: var(--soft); font: 400 0.9rem var(--font-sans) }
button { min-width: 44px; min-height: 42px }
.no-look-back p { margin-block: 6px 14px }
[aria-disabled="true"] { opacity: 0.45; cursor: default }

@variant phone {
  .bar { gap: 4px; padding: 3px 6px 3px 10px }
  .bar h2 { font-size: 1.1rem; line-height: 1.1 }
  small { display: block; margin: 0; font-size: 0.8rem }
  .bar button { width: 52px; padding: 0 }
  button span { display: none }
}
