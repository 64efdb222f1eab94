.circle { width: 100%; max-width: 21.25rem; margin: 0 auto }
.ring { display: block; width: 100% }
.name { fill: var(--ink); font: 700 15px/1.2 var(--font-heading); text-align: center; text-anchor: middle }
p.name { font-size: 0.9375rem }
.tie[data-terms="friends"] { stroke: var(--green); stroke-width: 5 }
.tie[data-terms="enemies"] { stroke: var(--red); stroke-width: 3 }

figcaption { display: flex; flex-wrap: wrap; justify-content: center; gap: 0.1rem 0.8rem; margin-top: 0.3rem; color: var(--faded); font-size: 0.8rem }
figcaption span { display: flex; align-items: center; gap: 0.3rem }
figcaption svg { width: 34px; height: 8px }

@media (forced-colors: active) {
  .name { fill: CanvasText }
  .tie[data-terms] { stroke: CanvasText }
}
