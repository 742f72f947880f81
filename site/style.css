@import "stet/look";

/* Tailwind comes with Stet. It gives shapes.css its variants, and messages.stet one class. */
@import "tailwindcss/utilities" layer(utilities);
@import "./shapes.css";
@import "./felt.css";

@palette { color: #e9b949; gray: neutral }

/* A card table is dark whatever the device prefers, so Page has the class `dark`. */
:root {
  --font-heading: "Iowan Old Style", "Palatino Linotype", Georgia, "Liberation Serif", serif;
  --radius: 10px;
  --felt: #11423f;
  --night: #071d1e;
  --cream: #fbf5e6;
  --soft: #b3cbc5;
  --gold: #f0c45c;
  --coral: #ff9478;
  --mint: #86e8b7;
  --line: rgb(255 255 255 / 0.16);
}

body {
  min-height: 100dvh;
  color: var(--cream);
  background: radial-gradient(ellipse 85% 75% at 50% 42%, #1a5c55, var(--felt) 50%, var(--night));
}

h1, h2, h3, p { margin: 0 }
h1, h2, h3 { font-family: var(--font-heading) }

dialog {
  --background: var(--night);
  --popover: var(--night);
  --border: var(--line);

  color: var(--cream);
  background: var(--night);
}

/* A dialog's padding grows with the text, and would leave too little room for it. */
@variant large-text {
  dialog { padding-inline: 10px }
}

/* Toasts go at the top, where they can't cover the main button. */
.toasts { --toasts-inset: 8px 0 auto 0; margin-inline: auto }

/* Where there's no bar to hold Stet's own messages, they're in #notices. */
.toast, #notices { color: var(--cream); background: var(--night); border-color: var(--gold) }

.gained { color: var(--mint) }
.lost { color: var(--coral) }

button:not(.plain, .ghost, .link, [role="tab"]) {
  color: var(--cream);
  background: rgb(255 255 255 / 0.07);
  border-color: var(--line);

  &:hover:enabled { background: rgb(255 255 255 / 0.16) }

  &.primary, &[aria-pressed="true"] {
    color: #2a1e02;
    background: var(--gold);
    border-color: transparent;
    font-weight: 700;

    &:hover:enabled { background: #ffd97d }
  }
}

@media (prefers-reduced-motion: reduce) {
  *, ::before, ::after { animation: none !important; transition: none !important }
}
