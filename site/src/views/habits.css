.habits { display: grid; gap: 5px }
.habit-row { display: grid; grid-template-columns: 5.2rem repeat(8, minmax(0, 1fr)); gap: 5px }
.row-name { align-self: center; color: var(--faded); font-size: 0.8rem; font-weight: 700 }
.row-name small { display: block; font-size: 0.66rem; font-weight: 400; line-height: 1.05 }

.model {
  --portrait: 2.3rem;
  display: grid;
  justify-items: center;
  gap: 1px;
  padding: 3px 0;
  border-radius: 7px;
  font-size: 0.76rem;
  font-weight: 700;
  white-space: nowrap;

  &:hover { background: var(--parchment) }
  &[aria-pressed="true"] { background: none; color: var(--red) }
  &[aria-pressed="true"] :global(.portrait) { box-shadow: 0 0 0 2px var(--red) }
}

.habit-row .habit { flex-direction: column; gap: 2px; min-height: 2.2rem; padding: 3px; font-size: 0.74rem }
.swatch { width: 100%; max-width: 5.2rem; border-radius: 3px; box-shadow: 0 0 0 1px rgb(0 0 0 / 0.12) }
.pen :global(svg) { display: block; height: 1.25rem }
.marks { font: 700 0.9rem/1 var(--font-heading) }
.owner { --portrait: 1.15rem; display: none; position: absolute; top: -0.45rem; left: -3px }

/* The columns can't line up on a narrow screen, so each tile shows whose habit it is. */
@container panel (width < 42.5rem) {
  .habits { gap: 0.7rem }
  .habit-row { grid-template-columns: repeat(auto-fill, minmax(max(4.4rem, 21%), 1fr)); gap: 0.4375rem 7px }
  .row-name { grid-column: 1 / -1 }
  .row-name small { display: inline; margin-left: 0.5rem; font-size: 0.75rem }
  .habit-row .habit { min-height: 2.9rem }
  .owner { display: flex }
}

@media (forced-colors: active) {
  .model[aria-pressed="true"] { forced-color-adjust: none; outline-color: CanvasText; background: Highlight; color: HighlightText }
  .model[aria-pressed="true"] :global(.portrait) { box-shadow: 0 0 0 2px HighlightText }
  .pen :global(svg) { border-radius: 3px; background: var(--cream) }
}
