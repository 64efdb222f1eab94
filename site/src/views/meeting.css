.clues { display: grid; grid-template-columns: repeat(auto-fit, minmax(9.375rem, 1fr)); gap: 1rem; margin-top: 0.8rem }
.hint { display: flex; flex-direction: column; justify-content: space-between; gap: 0.6rem; font-size: 0.9rem; line-height: 1.4 }
.hint button { width: 100%; height: auto; min-height: 3rem; white-space: normal }
figure { margin: 0 }
figcaption { margin-top: 0.4rem; color: var(--faded); font-size: 0.75rem; line-height: 1.25 }
