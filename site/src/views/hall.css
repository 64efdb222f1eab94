.hall { margin: 0.8rem 0 }
svg { display: block; width: 100% }
g { cursor: zoom-in; transition: opacity 0.25s }
g:focus-visible { outline: 14px solid #0b57f0 }  /* This shrinks with the note. */
.faded:not(:hover, :focus-visible) { opacity: 0.5 }
.string { fill: none; stroke: #5d3a2b; stroke-width: 0.8; opacity: 0.4; stroke-dasharray: 1; animation: unspool 1.4s ease-out; pointer-events: none }
.taut { stroke: #d21f14; stroke-width: 2.2; opacity: 1 }

.seats { --portrait: min(3.4rem, 11cqw); display: grid; grid-template-columns: repeat(7, minmax(0, 1fr)); gap: 5px }
.seats .seat { flex-direction: column; justify-content: start; font-weight: 700; overflow-wrap: anywhere }
.string-ends { --portrait: min(2.2rem, 12cqw); display: none; justify-content: space-around; margin-bottom: 0.5rem }

@keyframes unspool { from { stroke-dashoffset: 1 } }

/* This is in px, and not the other sheets' 42.5rem, since it makes the names smaller. See style.css. */
@container panel (width < 680px) {
  .seats { --portrait: 2.2rem; gap: 3px }
  .seats .seat { padding-inline: 0; font-size: 0.62rem; font-weight: 400 }
}

@container panel (width < 19rem) {
  .seats { grid-template-columns: repeat(auto-fit, minmax(3.6rem, 1fr)) }
  .string-ends { display: flex }
}

@media (forced-colors: active) {
  svg { background: var(--cream) }
}
