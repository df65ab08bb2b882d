@import "stet/look";

/* The build works out the page's colors from this one, which is a dark crema. */
@palette { color: #a8481c; gray: warm }

:root {
  --radius: 10px;
  --font-size: 16px;
  --font-heading: "Iowan Old Style", "Palatino Linotype", Palatino, Georgia, serif;

  /* The stage is the same dark roast in both light and dark mode. */
  --espresso: #2a1810;
  --espresso-raised: #40291c;
  --stage: radial-gradient(circle at 25% 0, #4a2b19, var(--espresso) 70%);
  --milk: #fff6e6;
  --milk-muted: #d3bba0;
  --crema: #f0b367;
  --life: light-dark(#c2410c, #fb8b55);
}

.one-column { --gap: 1.5rem; width: 100%; max-width: 44rem; margin-inline: auto }
.sign-in { width: 100%; max-width: 24rem; margin-inline: auto }
.signed-out { visibility: hidden }
.sign-in-again { width: 26rem; border: 0; background: none; box-shadow: none }
.sign-in-again[open] { display: grid; gap: 1rem }
.sign-in-again > .row { order: -1 }
.sign-in-again::backdrop { background: var(--background) }
fieldset[name=code] { display: contents }

/* A list cuts small print to one line, even in a row's dialog, but a reason is read in full. */
.list .reason, .list .field-error { white-space: normal; overflow-wrap: anywhere }
