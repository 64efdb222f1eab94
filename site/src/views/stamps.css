ul, li { margin: 0; padding: 0; list-style: none }
.goals { display: grid; grid-template-columns: repeat(auto-fit, minmax(min(20rem, 100%), 1fr)); gap: 0.6rem; margin-top: 1rem }
.goals li { display: flex; align-items: center; gap: 0.7rem; min-height: 5rem; padding: 0.6rem 0.9rem; border: 1px solid var(--rule); border-radius: 8px; color: var(--faded); font-size: 0.88rem; line-height: 1.3 }
.goals li > :global(svg) { flex: none; width: 1.5rem; height: 1.5rem }
.goals b { display: block; color: var(--ink); font: 700 1.1rem/1.4 var(--font-heading) }
.goals .done { background: var(--butter) }
.goals .stamp { margin-left: auto }

/* A stamp is oversized until it lands, and a phone would widen the page for good to take it in. */
.stamps { display: flex; flex-wrap: wrap; justify-content: center; justify-self: stretch; gap: 0.6rem; margin-inline: -12px; padding-inline: 12px; overflow-x: clip }
.stamp {
  flex: none;
  max-width: 100%;
  padding: 0.2rem 0.5rem;
  border: 3px double var(--red);
  border-radius: 5px;
  color: var(--red);
  font: 700 0.78rem/1.2 var(--font-heading);
  letter-spacing: 0.06em;
  text-transform: uppercase;
  rotate: -4deg;
}
.stamps .stamp { animation: thump 0.3s 1.2s backwards }
.stamps .stamp:nth-child(even) { rotate: 3deg }

@container panel (width < 19rem) {
  .goals li { flex-wrap: wrap }
  .goals span:not(.stamp) { flex: 1 0 70% }
  .stamps { row-gap: 1rem }
}

@keyframes thump { from { opacity: 0; scale: 1.8 } }

@media (forced-colors: active) {
  .goals .done { outline: 3px solid Highlight; outline-offset: -1px }
}
