@import "stet/look";

@palette { color: #a8352b; gray: warm }

:root {
  --font-heading: Georgia, "Iowan Old Style", "Times New Roman", serif;
  --night: #1c1f3a;
  --day: #a9d3ea;
  --ivory: #fffdf6;
  --cream: #fbf5e6;
  --parchment: #f1e7cf;
  --rule: #dccdaa;
  --ink: #2e2420;
  --faded: #6b5b4d;
  --red: #a8352b;
  --green: #1f6b45;
  --gold: #f2c14e;
  --butter: #ffe9b0;  /* Behind a tile that's chosen, and mischief that's done. */
  --honey: #ffe29a;   /* Behind what counts in "Why?". */
}

/* Each person has a color, which is behind their portrait wherever it appears. */
[data-person="you"] { --tint: #fbeea0 }
[data-person="grimsby"] { --tint: #c9d4ea }
[data-person="pym"] { --tint: #f4b9c8 }
[data-person="dex"] { --tint: #e9cfa6 }
[data-person="rao"] { --tint: #bfe3d4 }
[data-person="valeska"] { --tint: #f6c9a8 }
[data-person="tenant"] { --tint: #cfc8e6 }

body { background: var(--night) }

/* The layouts switch at these widths. A query can't use a variable, so each sheet repeats the number.

   A switch that makes room for words is in rem, so that larger text gets a narrower layout.
     panel < 42.5rem   The desk and the morning go to one column, and the habits leave their grid.
     panel < 19rem     Rows of tiles, seats and news wrap. The panel is 20rem wide on a 360-pixel phone
                       with 16-pixel text, so this is for larger text, or a still smaller screen.
     window < 47.5rem  "Why?" puts its comparison under the two notes.
     window < 40rem    An open note's Close keeps within its header.

   A switch that makes the lettering smaller is in px. In rem, larger text would set it off, and
   could come out smaller than it was.
     window < 860px    The building goes above the panel, whose headings and tabs are smaller.
     panel < 680px     The seats have smaller names.
     window < 560px    An open note's tabs have smaller names, under their faces. */

.page {
  display: grid;
  grid-template-columns: clamp(240px, 100vw - 850px, 370px) minmax(0, 56.25rem);
  align-content: start;
  justify-content: center;
  gap: 0 1.25rem;
  min-height: 100dvh;
  padding: 0.75rem 1.25rem 1rem;
  background: var(--night);
  color: var(--ink);
  transition: background 0.8s;
  --window: var(--night);
  --title: var(--gold);
}

.page.daylight { background: var(--day); --window: var(--day); --title: var(--night) }

.masthead { position: sticky; top: 0.75rem; align-self: start }
.masthead h1 { margin: 0 }
.masthead .lettering { display: block; width: 100%; max-width: 330px; margin: 0 auto 0.5rem }
.masthead .ink.ink-fountain { stroke: var(--title) }

.panel { container: panel / inline-size; padding: 0.4rem 1.25rem 1rem; border-radius: 12px; background: var(--cream); outline: none; scroll-margin-top: 0.75rem }
h2, h3 { font-family: var(--font-heading) }
.panel h2 { margin: 0 0 0.3rem; font-size: 1.7rem; letter-spacing: 0 }
.panel p { margin: 0 }

/* The player names the tenant, and may do it in one long word. */
.panel, dialog { overflow-wrap: anywhere }

.brief p { color: var(--faded); font-size: 0.95rem; line-height: 1.45 }

@keyframes arrive { from { opacity: 0; translate: 0 8px } }

@media (prefers-reduced-motion: reduce) {
  .page *, dialog * { animation: none !important; transition: none !important }
}

.toolbar { display: flex; align-items: center; border-bottom: 1px solid var(--rule) }
.panel [role="tablist"] { flex: 1; flex-wrap: wrap; min-width: 0; border: 0; box-shadow: none }
.panel [role="tab"] { font-size: 0.95rem }
.panel [role="tabpanel"] { padding-top: 0.7rem }

@media (width < 860px) {
  .page { grid-template-columns: minmax(0, 1fr); padding-inline: 0.4rem }
  .masthead { position: static }
  .panel { padding-inline: 0.75rem }
  .panel h2 { font-size: 1.35rem }

  /* The four tabs need nearly all of a phone's width. Where they still don't fit, they wrap. */
  .toolbar { margin-inline: -0.5rem }
  .toolbar > button { padding-inline: 0.5rem }
  .panel [role="tablist"] { justify-content: space-between; gap: 0 }
  .panel [role="tab"] { padding-inline: 0.2rem; font-size: 0.8rem }
}

/* High-contrast mode drops backgrounds and shadows, and leaves the colors in a drawing alone. So in
   each sheet, a mark takes the theme's own colors, and a drawing keeps the ground that it needs. */
@media (forced-colors: active) {
  .masthead .ink.ink-fountain { stroke: CanvasText }
  .gift-icon { border-radius: 4px; background: var(--cream) }
}
