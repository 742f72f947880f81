.app {
  display: flex;
  flex-direction: column;
  min-height: 100dvh;
  color: var(--cream);
  background: none;
}

/* A dragged card follows the window, so if it could stretch the page, that would scroll without end. */
.app:has(:global(.carried)) { overflow: clip }
