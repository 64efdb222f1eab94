.magnifier { --portrait: 1.7rem; width: min(860px, 100vw - 1rem); max-width: none; padding: 1rem 1.25rem; background: var(--cream); color: var(--ink) }
.magnifier :global(.line-up) { --portrait: 2.3rem }
header { display: flex; align-items: center; justify-content: space-between; margin: 0 }
h2 { margin: 0; color: var(--faded); font-size: 1.05rem }
.signed { max-width: 400px; margin-inline: auto; text-align: center }
.signed p { margin-top: 1rem }

.note-button { display: block; width: 100%; height: auto; padding: 0; background: none; cursor: zoom-in; transition: scale 0.15s }
.note-button:hover { scale: 1.04 }

@media (width < 560px) {
  .magnifier { padding: 0.75rem }
  .magnifier :global([role="tab"]) { flex: 1; flex-direction: column; gap: 0; height: auto; padding: 0.2rem 0; font-size: 0.75rem }
}
