.desk { display: grid; grid-template-columns: minmax(0, 1fr) 18.125rem; gap: 0.7rem 1.5rem }
.brief .politics { margin-top: 0.4rem; color: var(--ink) }
.preview { grid-area: 1 / 2 / 3; rotate: 1.5deg }
.style, .send, .thoughts, .idea { grid-column: 1 / -1 }

.messages, .landings { display: grid; grid-template-columns: 5.2rem repeat(3, minmax(0, 1fr)); gap: 5px }
.messages { align-self: end; grid-auto-rows: minmax(2.15rem, auto) }
.tone { align-self: center; color: var(--faded); font-size: 0.8rem; font-weight: 700 }

.send { display: grid; grid-template-columns: subgrid; padding-top: 0.7rem; border-top: 1px solid var(--rule) }
.decide { display: flex; flex-wrap: wrap; gap: 0.5rem }
.decide button { height: auto; min-height: 3rem }
.decide .primary { flex: 1; font-size: 1.1rem }
.thoughts { scroll-margin-bottom: 0.7rem }
.landings .landing { flex-direction: column; gap: 3px }
.readers { --portrait: clamp(0.9rem, 7cqw - 2.1rem, 1.35rem); display: flex; gap: 1px }
.idea { display: flex; align-items: center; gap: 0.5rem; padding: 0.5rem 0.7rem; border-radius: 7px; background: var(--parchment); font-size: 0.88rem }

@container panel (width < 42.5rem) {
  .desk, .send { display: flex; flex-direction: column; gap: 0.9rem }
  .messages { align-self: stretch; grid-template-columns: 4.2rem repeat(3, minmax(0, 1fr)); grid-auto-rows: minmax(2.7rem, auto) }
  .landings { grid-template-columns: repeat(3, minmax(0, 1fr)) }
  .landings .tone { grid-column: 1 / -1 }
  .readers { --portrait: 1.1rem }

  /* The note stays in view while its habits scroll by. */
  .preview { position: sticky; top: 0; z-index: 2; margin-inline: -0.5rem; padding: 0.5rem; rotate: none; background: var(--cream) }
  .preview :global(.sheet) { width: min(240px, 30vh); margin: auto }

  /* The browser scrolls a focused control out from under it. */
  .desk :global(:is(input, button)) { scroll-margin-top: calc(min(240px, 30vh) + 1rem) }
}

@container panel (width < 19rem) {
  .messages { grid-template-columns: repeat(auto-fill, minmax(max(4.8rem, 30%), 1fr)); grid-auto-rows: auto }
  .messages :global(.choice) { min-height: 2.7rem }
  .landings { grid-template-columns: repeat(auto-fill, minmax(6.2rem, 1fr)) }
  .tone { grid-column: 1 / -1 }
  .decide button { flex: 1 }
}
