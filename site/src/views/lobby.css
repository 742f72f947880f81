.lobby { display: grid; gap: 22px; width: min(1020px, 100%); margin: auto; padding: 0 20px 36px }

.hero { display: grid; grid-template-columns: 1fr auto; align-items: center; gap: 20px }
h1 { font-size: clamp(2.7rem, 5.6vw, 4.3rem); line-height: 1; letter-spacing: -0.02em }
em { color: var(--coral); font-weight: 400 }
hgroup p { max-width: 26em; margin-top: 16px; color: var(--soft); font-size: 1.2rem; line-height: 1.45 }

.fan {
  --width: min(128px, 22vw);

  display: grid;
  place-items: start center;
  width: calc(var(--width) * 3.85);
  height: calc(var(--width) * 1.9);
}

.fan > div {
  grid-area: 1 / 1;
  width: var(--width);
  border-radius: calc(var(--width) * 0.09);
  box-shadow: -3px 6px 14px rgb(0 0 0 / 0.4);
  transform-origin: 50% 190%;
  rotate: calc(var(--place) * 13deg - 28deg);
  animation: spread 0.8s ease-out;
}

.fan > div:last-child { order: -1; rotate: 37deg; box-shadow: none }

@keyframes spread {
  from { rotate: -28deg }
}

.steps, .offers { display: grid; grid-template-columns: repeat(3, 1fr); gap: 16px }
.steps { margin: 0; padding: 20px 0; border-block: 1px solid var(--line); color: var(--soft); list-style: none }
li { margin: 0; padding-right: 20px; font-size: 1rem; counter-increment: step }
li b { display: block; color: var(--cream); font: 700 1.3rem / 1.4 var(--font-heading) }
li b::before { content: counter(step) ". "; color: var(--gold) }

.choose { display: flex; flex-wrap: wrap; align-items: baseline; gap: 2px 16px; margin-bottom: -8px }
h2, h3 { font-size: 1.5rem }
.choose p, article p { color: var(--soft); font-size: 0.95rem; line-height: 1.3 }

article {
  --portrait-size: 92px;

  display: grid;
  grid-template-columns: auto 1fr;
  align-items: center;
  gap: 16px;
  padding: 18px;
  border-radius: 16px;
  background: rgb(0 0 0 / 0.26);
  box-shadow: inset 0 0 0 1px var(--line);
}

article small { color: var(--gold) }
article button { grid-column: 1 / -1; min-height: 44px; font-size: 1rem }

@variant narrow {
  .hero, .steps, .offers { grid-template-columns: 1fr }
  .hero { justify-items: center; padding-top: 12px; text-align: center }
}
