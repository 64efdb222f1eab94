text { fill: #f7e3b0; font: 700 9.5px var(--font-heading); text-anchor: middle }
.thought > circle, .thought > g > circle { fill: #fff; stroke: #4a2c1c; stroke-width: 0.8 }
.thought { animation: arrive 0.4s 0.2s backwards }
.cake, .prank { animation: drop 0.5s 0.5s backwards cubic-bezier(0.4, 1.5, 0.6, 1) }

@keyframes drop { from { opacity: 0; translate: 0 -24px } }
