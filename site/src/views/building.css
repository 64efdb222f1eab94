.building { display: block; width: 100%; max-height: calc(100dvh - 6.2rem); min-height: 26rem }
.kettle { animation: sway 1.8s ease-in-out infinite alternate }
.quaver { fill: var(--gold); animation: bob 0.9s ease-in-out infinite alternate }
.aimed-at { stroke: var(--red); stroke-width: 5; stroke-dasharray: 7 4 }

@keyframes sway { from { rotate: -7deg } to { rotate: 5deg } }
@keyframes bob { to { translate: 0 -9px } }

@media (width < 860px) {
  .building { max-height: 58dvh; min-height: 20rem }
}

@media (forced-colors: active) {
  .building { border-radius: 8px; background: var(--window) }
}
