@import "stet/look";

@palette { color: #a8281f; gray: warm }

/* The page is a baize table with papers on it. Each view's own rules are beside it in src/views. */
:root {
  --baize-lit: #20544b;
  --baize: #17403a;
  --baize-dark: #0f2d29;
  --chalk: #f6efdc;
  --chalk-faded: #bfd0c2;
  --red-chalk: #f0705f;
  --pink-chalk: #ff8f7d;
  --brass: #e6bd63;
  --paper: #fbf6e9;
  --typed-paper: #f1ead6;
  --printed-paper: #fdfaf2;
  --ruling: #b9ad90;
  --ink: #231f1a;
  --faded-ink: #6a604f;
  --wax: #b3261e;
  --approved: #1d6b45;
  --caution: #8a5a00;
  --caught-wash: #bfe6c5;
  --missed-wash: #ffc9bd;
  --bleat: #7c3f1d;
  --bleat-light: #c4935f;
  --herring: #1f4a78;
  --herring-light: #6f97bd;
  --lift: 0 1px 2px #0006, 0 10px 28px #0004;

  --typed: "Courier New", "Liberation Mono", Cousine, Courier, monospace;
  --printed: "Times New Roman", "Liberation Serif", Tinos, Times, serif;
  --font-sans: "Iowan Old Style", "Palatino Linotype", Palatino, Georgia, "Liberation Serif", serif;
  --font-heading: var(--font-sans);
  --font-size: 1.0625rem;
  --radius: 4px;
  --gutter: max(0.75rem, 2vw, (100vw - 72rem) / 2);
  --paper-gap: clamp(0.75rem, 2vw, 1.75rem);
}

/* Other lengths are worked out from these, so change them here and not where they're used. */
:root {
  --page-head: 1.1rem;
  --page-foot: 1.5rem;
  --seal-height: 2.9rem;

  /* The top bar's height comes from its type, and is about 3.6rem. This has to be no less. */
  --top-bar-room: 4.5rem;
  --bottom-bar-padding: 0.75rem;
  --bottom-bar-height: calc(var(--seal-height) + 2 * var(--bottom-bar-padding));

  /* These follow the copies' last line, and reading.css lets the bottom bar ride over them. */
  --signature-gap: 2rem;
  --least-signature-height: 1rem;
  --sheet-foot: 1rem;
  --tutor-gap: 1.3rem;
  --least-portrait-size: 3.6rem;
}

/* At night school, the baize is seen by moonlight, and a sheet has just one article to hold. */
:root:has(.night) {
  --baize-lit: #2b4170;
  --baize: #1e2f55;
  --baize-dark: #131e3a;
  --chalk-faded: #c3cde4;
  --sheet-height: 19rem;
}

/* A word that the keys reach is scrolled clear of both bars, with a little to spare at the top, and
   at the bottom with room for the bar's advice to wrap. */
html {
  background: var(--baize-dark);
  scroll-padding-top: calc(var(--top-bar-room) + 0.5rem);
  scroll-padding-bottom: calc(var(--bottom-bar-height) + 2.6rem);
  scroll-padding-inline: 0;
}

.room {
  display: flex;
  flex-direction: column;
  min-height: 100dvh;
  background: radial-gradient(ellipse at 50% 20%, var(--baize-lit), var(--baize) 55%, var(--baize-dark));
  color: var(--chalk);
}

:where(p, h1, h2, h3, ul, ol, dl, dd, figure) { margin: 0; }

.room > main { padding: var(--page-head) var(--gutter) var(--page-foot); }

/* A seal is the one main button of a screen. */
button.seal {
  min-height: var(--seal-height);
  padding-inline: 1.4rem;
  border: 0;
  background: var(--wax);
  box-shadow: inset 0 -3px 0 #0003;
  color: #fff;
  font-size: 1.1rem;
  font-weight: 700;
}

button.seal.brass { background: var(--brass); color: var(--ink); }
button.seal:hover { filter: brightness(1.1); }

/* A chalk button is a quiet one that sits straight on the baize. */

button.chalk {
  border: 1px solid #ffffff38;
  background: none;
  box-shadow: none;
  color: var(--chalk);
}

button.chalk:hover { background: #ffffff1a; }

button.chalk:focus-visible, button.seal.brass:focus-visible {
  outline: 2px solid var(--chalk);
  outline-offset: 2px;
}

/* Choices are radio buttons that look like tiles. */

.choices {
  display: grid;
  grid-template-columns: repeat(var(--across, 3), 1fr);
  gap: 0.5rem;
  min-width: 0;
  margin: 0;
  padding: 0;
  border: 0;
}

.choices label {
  position: relative;
  display: block;
  padding: 0.4rem;
  border: 1px solid #ffffff38;
  border-radius: var(--radius);
  color: var(--chalk);
  line-height: 1.25;
  text-align: center;
}

.choices label small { display: block; color: var(--chalk-faded); font-size: 0.85rem; }
.choices label:has(:checked) { border-color: var(--brass); background: #e6bd6322; color: var(--brass); }
.choices label:has(:focus-visible) { outline: 2px solid var(--chalk); outline-offset: 2px; }

.choices input {
  position: absolute;
  inset: 0;
  width: 100%;
  height: 100%;
  margin: 0;
  opacity: 0;
  cursor: pointer;
}

.paper {
  padding: clamp(1rem, 2.5vw, 1.6rem);
  background: var(--paper);
  box-shadow: var(--lift);
  color: var(--ink);
}

.postcard {
  grid-column: 1 / -1;
  padding: 0.45rem;
  background: var(--paper);
  box-shadow: var(--lift);
}

/* The last screens of a summit and a lesson both have an inscription, a table and headlines. */

.inscription {
  color: var(--faded-ink);
  font-size: 0.8rem;
  letter-spacing: 0.1em;
  text-transform: uppercase;
}

.paper table { --row-background: var(--paper); }
.paper th { background: var(--paper); }
.paper :is(th, td) { font-size: 0.9rem; }

.headlines { padding-left: 1.1rem; font-family: var(--printed); }
.headlines li { margin: 0; }

/* A heading that takes the focus when its screen appears isn't a control, so it has no ring. */
[tabindex="-1"]:is(h1, h2, main):focus-visible { outline: none; }

dialog { background: var(--paper); color: var(--ink); }

@media (prefers-reduced-motion: reduce) {
  *, ::before, ::after { animation: none !important; transition: none !important; }
}
