@import "stet/look";

@palette { color: #a8352b; gray: warm }

:root {
  --font-heading: Georgia, "Iowan Old Style", "Times New Roman", serif;
  --night: #1c1f3a;
  --cream: #fbf5e6;
  --parchment: #f1e7cf;
  --rule: #dccdaa;
  --ink: #2e2420;
  --faded: #6b5b4d;
  --red: #a8352b;
  --gold: #f2c14e;
}

/* Each person has a color, which is behind their portrait wherever it appears. */
[data-person="you"] { --tint: #fbeea0 }
[data-person="grimsby"] { --tint: #c9d4ea }
[data-person="pym"] { --tint: #f4b9c8 }
[data-person="dex"] { --tint: #e9cfa6 }
[data-person="rao"] { --tint: #bfe3d4 }
[data-person="valeska"] { --tint: #f6c9a8 }
[data-person="tenant"] { --tint: #cfc8e6 }
