p { text-align: center; line-height: 1.2 }
.news { font-size: 0.9rem }

.choices { display: flex; gap: 5px }
button { flex: auto; min-width: 0; min-height: 36px; padding: 0 6px; font-weight: 700 }

.verdict {
  padding: 7px 6px;
  border-radius: var(--radius);
  background: color-mix(in srgb, currentColor 14%, transparent);
  animation: announce 0.3s 0.4s ease-out backwards;
}

.verdict strong { margin-left: 0.3em; font-size: 1.15em }

@keyframes announce {
  from { opacity: 0; scale: 0.7 }
}

@variant compact {
  .choices { gap: 3px }
  button { min-height: 42px; padding: 0 3px; font-size: 0.8rem }
  button:not(:first-child) { min-width: 29px }
  .news, .verdict { font-size: 0.8rem }
}
