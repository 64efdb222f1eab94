h3 { margin: 0; font-size: 1.3rem }
.findings { display: grid; gap: 1rem; margin: 0.8rem 0 1rem }

.truth {
  --portrait: 4.2rem;
  display: grid;
  place-content: center;
  gap: 0.3rem;
  padding: 0.8rem 1rem;
  border-radius: 10px;
  background: var(--night);
  color: var(--cream);
  text-align: center;
  animation: arrive 0.6s 0.5s backwards;
}
.truth h3 { color: var(--gold) }
.truth q { font: italic 1.02rem/1.3 var(--font-heading) }
.tell { font-size: 0.85rem }
.culprit { display: flex; align-items: end; justify-content: center; gap: 0.5rem }
.culprit > svg { width: 4.2rem }

.votes { --portrait: 1.8rem; display: grid; grid-template-columns: repeat(auto-fit, minmax(min(20.625rem, 100%), 1fr)); gap: 0.7rem 2rem; margin: 0; padding: 0; font-size: 0.88rem }
.votes li { display: grid; grid-template-columns: auto minmax(0, 1fr); align-content: start; align-items: center; gap: 0 0.5rem; margin: 0 }
.votes span { font-weight: 700 }
.grounds, .followed, .spared { grid-column: 2; color: var(--faded); font-size: 0.8rem }
.grounds { display: grid; grid-template-columns: minmax(0, 1fr) auto; place-items: baseline start; gap: 0 0.5rem }
.grounds p { grid-column: 1 / -1 }
.grounds small { font-size: inherit; white-space: nowrap }
.grounds button { padding-block: 0.2rem; font-size: inherit; text-align: start; white-space: normal }

.credit { font-weight: 700 }
.works { display: grid; grid-template-columns: repeat(auto-fill, minmax(clamp(7rem, 44%, 10.625rem), 1fr)); gap: 0.9rem; margin-top: 0.7rem }
figure { margin: 0 }
figcaption { margin-top: 0.3rem; color: var(--faded); font-size: 0.8rem; text-align: center }

.summary { display: grid; justify-items: center; gap: 1rem; margin-top: 1.2rem; padding: 1.2rem; border-radius: 10px; background: var(--parchment); text-align: center }

@media (forced-colors: active) {
  .culprit > svg { border-radius: 8px; background: var(--night) }
}
