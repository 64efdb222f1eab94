.pips { display: inline-flex; gap: 2px }
i { width: 0.5625rem; height: 0.5625rem; border: 1.5px solid #a8946c; border-radius: 50% }
.lit { border-color: var(--red); background: var(--red) }

@media (forced-colors: active) {
  .lit { border-color: CanvasText; background: CanvasText }
}
