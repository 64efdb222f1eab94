.magnifier { --portrait: 1.7rem; width: min(53.75rem, 100vw - 1rem); max-width: none; padding: 1rem 1.25rem; background: var(--cream); color: var(--ink) }
.magnifier :global(.line-up) { --portrait: 2.3rem }
.magnifier :global([role="tablist"]) { flex-wrap: wrap; row-gap: 0 }
header { display: flex; flex-wrap: nowrap; align-items: center; justify-content: space-between; margin: 0 }
h2 { margin: 0; color: var(--faded); font-size: 1.05rem }
.signed { max-width: 25rem; margin-inline: auto; text-align: center }
.signed p { margin-top: 1rem }

.note-button { display: block; width: 100%; height: auto; padding: 0; background: none; cursor: zoom-in; transition: scale 0.15s }
.note-button:hover { scale: 1.04 }

/* The look lets Close hang out of the header, and here there's no room for that. */
@media (width < 40rem) {
  header button { margin-right: -0.5rem; margin-bottom: 0 }
}

/* This is in px, since it makes the names smaller. See style.css. */
@media (width < 560px) {
  .magnifier { padding: 0.75rem }
  .magnifier :global([role="tab"]) { flex: 1; flex-direction: column; gap: 0; height: auto; padding: 0.2rem 0; font-size: 0.75rem }
}
