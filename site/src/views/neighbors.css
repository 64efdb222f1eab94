ul, li { margin: 0; padding: 0; list-style: none }
.alliances { display: grid; grid-template-columns: repeat(auto-fit, minmax(min(20rem, 100%), 1fr)); align-items: center; gap: 0.8rem 1.4rem; margin-bottom: 1.2rem }
.alliances .brief { grid-column: 1 / -1 }
.dossiers { display: grid; grid-template-columns: repeat(auto-fill, minmax(min(15rem, 100%), 1fr)); gap: 0.7rem; margin: 0.8rem 0 }

.dossier {
  --portrait: 3rem;
  display: flex;
  flex-direction: column;
  gap: 0.4rem;
  padding: 0.7rem 0.8rem;
  border-radius: 8px;
  background: color-mix(in srgb, var(--tint) 35%, var(--ivory));
  font-size: 0.85rem;
  line-height: 1.3;
}
header { display: flex; align-items: center; gap: 0.6rem }
h3 { margin: 0; font-size: 1.15rem }
h3 small { display: block; color: var(--faded); font: 0.78rem var(--font-sans) }
.sketch { color: var(--faded); font: italic 0.92rem/1.25 var(--font-heading) }
.rumors li + li { margin-top: 0.35rem }
.temper li { display: flex; align-items: center; gap: 0.4rem }
.temper :global(svg) { width: 1.35rem }
.dossier .doorstep { margin-top: auto; padding-top: 0.35rem; border-top: 1px solid rgb(0 0 0 / 0.1); color: var(--faded) }
.dossier[data-person="you"] { grid-column: 1 / -1 }
