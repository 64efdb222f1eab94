.forecast { --portrait: 2.1rem; padding: 0.7rem 0.9rem; border-radius: 8px; background: var(--parchment); font-size: 0.88rem; line-height: 1.2 }
h3 { margin: 0; font-size: 1.1rem }
ul { display: grid; grid-template-columns: repeat(auto-fill, minmax(min(20rem, 100%), 1fr)); gap: 0.4rem 0.8rem; margin: 0.5rem 0; padding: 0 }
li { display: flex; align-items: center; gap: 0.5rem; margin: 0 }
small { display: block; color: var(--green); font-size: 0.8rem; font-weight: 700 }
small.lost { color: var(--red) }
em { display: inline-block; color: var(--red) }
.caveat { color: var(--faded) }
.prospect { font-weight: 700 }
