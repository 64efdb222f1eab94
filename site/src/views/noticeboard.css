.viewers { --portrait: 1.6rem; display: grid; grid-template-columns: repeat(auto-fit, minmax(7.5rem, 1fr)); grid-auto-rows: 2.3rem; gap: 5px; margin: 0.8rem 0 }

.cork {
  display: grid;
  grid-template-columns: repeat(auto-fill, minmax(clamp(7rem, 44%, 10.625rem), 1fr));
  gap: 1rem 0.7rem;
  margin: 0;
  padding: 1.2rem 0.9rem;
  list-style: none;
  border: 9px solid #7c5136;
  border-radius: 6px;
  background:
    radial-gradient(#a97743 1px, transparent 1.4px) 0 0 / 11px 13px,
    radial-gradient(#d8ab77 1px, transparent 1.4px) 4px 6px / 7px 17px,
    #c1905a;
  box-shadow: inset 0 0 14px rgb(60 30 0 / 0.4);
}
li { position: relative; margin: 0 }
li::before {
  content: "";
  position: absolute;
  top: -4px;
  left: 50%;
  z-index: 1;
  width: 11px;
  height: 11px;
  border-radius: 50%;
  background: radial-gradient(circle at 35% 30%, #f58b7f, #c42b20 60%);
  box-shadow: 1px 2px 2px rgb(0 0 0 / 0.4);
}

.cork .label {
  --portrait: 1.3rem;
  position: relative;
  display: flex;
  flex-wrap: wrap;
  align-items: center;
  justify-content: center;
  gap: 3px;
  width: fit-content;
  margin: -3px auto 0;
  padding: 2px 8px;
  background: var(--cream);
  box-shadow: 1px 1px 2px rgb(0 0 0 / 0.3);
  font-size: 0.75rem;
}
.suspect { display: inline-flex; align-items: center }
