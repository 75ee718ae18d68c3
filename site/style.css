@import "stet/look";

/* The build works out the page's colors from this one. `stet doc PAGE-PARTS.look` has the other settings, and the classes. */
@palette { color: #8a2f3c; gray: warm }

:root {
  --font-book: "Iowan Old Style", "Palatino Linotype", Palatino, Charter, Georgia, "Liberation Serif", serif;
  --font-heading: var(--font-book);
  --radius: 6px;
  --desk: light-dark(#f3ede2, #171413);
  --paper: light-dark(#fffdf8, #221e1c);
}

body { background: var(--desk) }
h1, h2, h3 { letter-spacing: 0 }
.brand { font-family: var(--font-book); font-size: 1.25rem }

.prose { font: 1.2rem/1.65 var(--font-book); overflow-wrap: anywhere }
.prose p { margin: 0 }
.prose p + p { margin-top: 0.8em }
.prose hr { margin: 1.2em 0; border: 0; color: var(--muted-foreground); text-align: center }
.prose hr::after { content: "* * *"; letter-spacing: 0.4em }

@media print {
  body { background: none }
}

.sign-in { width: 100%; max-width: 24rem; margin-inline: auto }
.signed-out { visibility: hidden }
.sign-in-again { width: 26rem; border: 0; background: none; box-shadow: none }
.sign-in-again[open] { display: grid; gap: 1rem }
.sign-in-again > .row { order: -1 }
.sign-in-again::backdrop { background: var(--background) }
fieldset[name=code] { display: contents }
