.standings { display: grid; grid-template-columns: repeat(auto-fill, minmax(min(14.375rem, 100%), 1fr)); align-items: start; gap: 3px 0.7rem }
.standing { --portrait: 1.5rem; margin: 0; padding: 0; border: 0; border-radius: 6px; background: rgb(255 255 255 / 0.65) }
summary { display: flex; align-items: center; gap: 0.4rem; min-height: 2.1rem; margin: 0; padding: 0.2rem 0.5rem; font-weight: 400 }
summary::after { flex: none; margin-left: 0.2rem }
b { margin-left: auto; white-space: nowrap }
[data-terms="friends"] summary :is(b, i) { color: var(--green) }
[data-terms="enemies"] summary :is(b, i) { color: var(--red) }

ul { margin: 0; padding: 0 0.5rem 0.3rem; list-style: none }
li { display: flex; align-items: center; gap: 0.4rem; margin: 0; color: var(--faded); font-size: 0.8rem }
li :global(.gift-icon) { flex: none; width: 1.5rem }
button { flex: 1; justify-content: start; padding-block: 0.25rem; font-size: inherit; line-height: 1.25; text-align: start; white-space: normal }
