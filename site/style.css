@import "stet/look";

@palette { color: #12695c; gray: warm }

/* Green is for what the renter has, and orange for what a bargain would add. */
:root {
  --radius: 10px;
  --font-heading: "Iowan Old Style", Charter, Georgia, "Liberation Serif", serif;
  --paper: light-dark(#f8f4ec, #171614);
  --have: light-dark(#12695c, #5ccdb8);
  --offer: light-dark(#b8460b, #ffa463);
  --offer-soft: light-dark(#fdeedd, #3a2515);
  --faint: light-dark(#ddd5c6, #433f38);
}

html, body { background: var(--paper) }
h1, h2, h3, p, ul, ol { margin: 0 }
ul, ol { padding: 0; list-style: none }
h2, h3 { font-family: var(--font-heading) }
h2 { font-size: 1.4rem }
