.choice {
  position: relative;
  display: flex;
  align-items: center;
  justify-content: center;
  gap: 0.35rem;
  min-width: 0;
  padding: 0.3rem 0.25rem;
  border: 1px solid var(--rule);
  border-radius: 7px;
  background: var(--ivory);
  font-size: 0.8rem;
  font-weight: 400;
  line-height: 1.1;
  text-align: center;
  overflow-wrap: normal;
  transition: background 0.12s, box-shadow 0.12s;

  &:hover { border-color: var(--faded) }
  &:has(:checked) { border-color: var(--red); background: var(--butter); box-shadow: 0 0 0 1.5px var(--red) }
  &:has(:focus-visible) { outline: 2px solid var(--night); outline-offset: 3px }
  &:has(:disabled) { border: 1px dashed var(--rule); background: none; color: var(--faded); text-decoration: line-through }
}

input { position: absolute; inset: 0; z-index: 1; width: 100%; height: 100%; margin: 0; opacity: 0; cursor: pointer }
input:disabled { cursor: not-allowed }

@media (forced-colors: active) {
  .choice:has(:checked) { forced-color-adjust: none; border-color: Highlight; outline-color: CanvasText; background: Highlight; box-shadow: none; color: HighlightText }
}
