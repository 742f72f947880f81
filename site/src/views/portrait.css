.portrait {
  display: block;
  flex: none;
  width: var(--portrait-size);
  border-radius: 50%;
  box-shadow: 0 0 0 2px var(--gold);
}
