.slot {
  width: var(--card-width);
  border-radius: var(--card-radius);
  box-shadow: 0 2px 5px rgb(0 0 0 / 0.35);
}

.turned { animation: turn 0.45s ease-out }
.partial { color: var(--soft); font-style: italic; font-weight: 400 }

@keyframes turn {
  from { transform: perspective(500px) rotateY(90deg) scale(1.2) }
}
