.sheet { display: block; width: 100%; height: auto; overflow: visible }

.ink path { fill: none; stroke-linecap: round; stroke-linejoin: round }
.ink .second { transform: translate(0.75px, -0.55px) }
.ink-lipstick .second { stroke: #f0728c; stroke-width: 0.8; stroke-dasharray: 3 4 7 2 }
.ink-typewriter { fill: #1e1c1a; font-family: "Courier New", Courier, monospace; font-weight: bold }

.ink-cuttings { font-weight: bold; font-family: Georgia, serif }
.ink-cuttings rect { stroke: rgb(0 0 0 / 0.25); stroke-width: 0.6 }
.clipping-0 { fill: #181818; rect { fill: #fffdf4 } }
.clipping-1 { fill: #fff; font-family: Arial, sans-serif; rect { fill: #242226 } }
.clipping-2 { fill: #181818; font-style: italic; rect { fill: #f7d957 } }
.clipping-3 { fill: #fff; rect { fill: #bd3428 } }
.clipping-4 { fill: #16304f; font-family: Arial, sans-serif; rect { fill: #c8e2ee } }
