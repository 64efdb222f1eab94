.morning { display: grid; grid-template-columns: 15rem minmax(0, 1fr); gap: 0.8rem 1.4rem }
header, .gossip, .new-notes { grid-column: 1 / -1 }
header { display: flex; flex-wrap: wrap; align-items: center; justify-content: space-between; gap: 0.6rem }
.yours { display: grid; gap: 1rem; rotate: -2deg; align-self: start; margin-top: 0.4rem }

.reactions { margin: 0; padding: 0; list-style: none }
.reaction {
  --portrait: 3.1rem;
  display: grid;
  grid-template-columns: auto minmax(0, 1fr) auto auto;
  align-items: center;
  gap: 0.2rem 0.7rem;
  min-height: 3.9rem;
  margin: 0;
  padding: 0.3rem 0;
  border-top: 1px solid var(--rule);
  animation: arrive 0.35s backwards;
}
.account { display: grid; font-size: 0.84rem; line-height: 1.3 }
.account strong { font-size: 0.93rem }
.account q { color: var(--faded); font: italic 0.92rem/1.25 var(--font-heading) }
.delivery { --portrait: 2rem; display: flex; align-items: center }
.delivery :global(.gift-icon) { width: 2.4rem }
.why { flex-direction: column; gap: 3px; height: auto; padding: 0.4rem 0.5rem 0.25rem; font-size: 0.8rem }

.gossip { display: grid; gap: 4px; padding: 0.5rem; border-radius: 8px; background: var(--parchment); font-size: 0.9rem; line-height: 1.25 }

.new-notes { display: flex; flex-wrap: wrap; justify-content: center; gap: 1rem 1.6rem; padding: 0.9rem 0.9rem 0.5rem; border-radius: 8px; background: var(--parchment) }
figure { width: min(14.5rem, 100%); margin: 0 }
figcaption { margin-top: 0.35rem; color: var(--faded); font-size: 0.8rem; text-align: center }
.clue { color: var(--red); font-weight: 700 }

@container panel (width < 42.5rem) {
  .morning { grid-template-columns: minmax(0, 1fr) }
  header { display: contents }
  header button { order: 1; width: 100%; min-height: 3rem }
  .yours { width: min(15rem, 100%); justify-self: center }
  .reaction { grid-template-columns: auto minmax(0, 1fr) auto }
  .reaction > :global(.portrait), .account { grid-row: span 2 }
}

@container panel (width < 19rem) {
  .reaction > :global(.portrait) { grid-row: 1 }
  .account { grid-area: 1 / 2 / auto / -1 }
  .delivery { grid-column: 2 }
  .gossip :global(summary) { flex-wrap: wrap }
  .gossip strong { flex-basis: 100%; order: -1 }
}
