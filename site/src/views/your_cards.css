.slot {
  width: var(--card-width);
  height: var(--card-height);
  min-width: 0;
  padding: 0;
  border-radius: var(--card-radius);

  &:hover:enabled { box-shadow: 0 0 0 3px rgb(240 196 92 / 0.55) }
}

.loose:enabled { cursor: grab; touch-action: none }

.pieces { position: absolute; top: var(--your-top); left: var(--inset); pointer-events: none }

.piece {
  position: absolute;
  width: var(--card-width);
  border-radius: var(--card-radius);
  translate:
    calc(var(--column) * var(--column-pitch) + var(--dx))
    calc(var(--row) * var(--row-pitch) + var(--dy));
  transition: translate 0.32s cubic-bezier(0.3, 0.8, 0.3, 1), scale 0.15s, box-shadow 0.15s;
}

.is-card {
  z-index: 1;
  box-shadow: 0 4px 9px rgb(0 0 0 / 0.45);
  animation: deal 0.35s calc((var(--row) * 5 + var(--column)) * 25ms) ease-out backwards;
}

.exposed { --paper: #bfe4ff; box-shadow: none }
.inviting .piece:not(.is-card) { animation: invite 0.9s ease-in-out infinite alternate }
.picked { z-index: 2; scale: 1.07; box-shadow: 0 0 0 3px var(--gold), 0 10px 22px rgb(0 0 0 / 0.55) }
.carried { z-index: 6; scale: 1.1; box-shadow: 0 16px 28px rgb(0 0 0 / 0.55); transition: scale 0.15s }

.seen {
  position: absolute;
  right: 5%;
  bottom: 3%;
  display: flex;
  color: var(--coral);
  font-size: calc(var(--card-width) * 0.19);
}

.is-card .seen { color: #0d4a85 }

@keyframes deal {
  from { opacity: 0; transform: translate(40%, -30%) rotate(10deg) }
}

@keyframes invite {
  to { box-shadow: 0 0 18px 2px var(--coral) }
}
