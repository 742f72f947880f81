.app {
  display: flex;
  flex-direction: column;
  min-height: 100dvh;
  color: var(--cream);
  background: none;
}
