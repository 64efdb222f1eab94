.evidence { display: grid; grid-template-columns: minmax(0, 1fr) 15.625rem minmax(0, 1fr); gap: 0.4rem 1.1rem }
h3, .reason, .line-up { grid-column: 1 / -1; margin: 0 }
h3 { font-size: 1.3rem }
.reason { margin-bottom: 0.5rem }
figure, ul, li { margin: 0; padding: 0; list-style: none }
figcaption { margin-top: 0.3rem; color: var(--faded); font-size: 0.85rem; text-align: center }

.comparison { display: grid; align-content: start; gap: 4px }
.comparison li {
  display: grid;
  grid-template-columns: 1fr auto;
  align-items: center;
  padding: 0.25rem 0.55rem;
  border-radius: 6px;
  background: var(--parchment);
  color: var(--faded);
  font-size: 0.82rem;
  line-height: 1.3;
}
.comparison .scored { background: var(--honey); color: var(--ink) }
.habit { grid-column: 1 / -1 }
small { color: var(--faded); font-size: 0.75rem; font-style: italic; line-height: 1 }

.line-up { margin-top: 0.4rem; padding-top: 0.6rem; border-top: 1px solid var(--rule) }
.line-up p { margin: 0 0 0.4rem; color: var(--faded); font-size: 0.85rem }
.line-up ul { display: grid; grid-template-columns: repeat(auto-fit, minmax(4.6rem, 1fr)); gap: 4px }
.line-up li { display: grid; place-items: center; gap: 3px; padding: 0.4rem 0.1rem; border-radius: 8px; font-size: 0.78rem; line-height: 1.15; text-align: center }
.line-up .chosen { background: var(--honey); font-weight: 700 }

@media (width < 47.5rem) {
  .evidence { grid-template-columns: repeat(2, minmax(0, 1fr)); gap: 0.4rem 0.6rem }
  figure { grid-row: 3 }
  .comparison { grid-column: 1 / -1 }
}

@media (forced-colors: active) {
  .comparison .scored, .line-up .chosen { outline: 2px solid Highlight; outline-offset: -2px }
}
