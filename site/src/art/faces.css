.portrait {
  display: inline-block;
  flex: none;
  width: var(--portrait, 2.5rem);
  height: var(--portrait, 2.5rem);
  border-radius: 50%;
  overflow: hidden;
  vertical-align: middle;
  background: var(--tint);
}
