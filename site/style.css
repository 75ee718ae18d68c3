@import "stet/look";

/* The build works out the page's colors from this one. `stet doc PAGE-PARTS.look` has the other settings, and the classes. */
@palette { color: #8a2f3c; gray: warm }

:root {
  --font-book: "Iowan Old Style", "Palatino Linotype", Palatino, Charter, Georgia, "Liberation Serif", serif;
  --font-heading: var(--font-book);
  --radius: 6px;
  --desk: light-dark(#f7f2e9, #171413);
  --paper: light-dark(#fffdf8, #221e1c);
  --wood: light-dark(#b08d62, #5c4530);
  --card: var(--paper);
  --border: light-dark(#e0d6c6, #3a3431);
  --secondary: light-dark(#efe7d9, #2e2826);
}

body { background: var(--desk) }
h1, h2 { font-family: var(--font-book); letter-spacing: 0 }
h2 { font-size: 1.3rem }
dialog, td.wrap { overflow-wrap: anywhere }
.brand { font-family: var(--font-book); font-size: 1.25rem }

/* A table stands out from the desk, so it needs margins. On a phone its rows are cards instead. */
@media (min-width: 48rem) {
  th:first-child, td:first-child { padding-inline-start: 1rem }
  th:last-child, td:last-child { padding-inline-end: 1rem }
}

.prose { margin: 0; font: 1.2rem/1.65 var(--font-book); overflow-wrap: anywhere }
.prose p { margin: 0 }
.prose p + p { margin-top: 0.8em }
.prose hr { margin: 1.2em 0; border: 0; color: var(--muted-foreground); text-align: center }
.prose hr::after { content: "* * *"; letter-spacing: 0.4em }

.caption {
  color: var(--muted-foreground);
  font: 600 0.75rem var(--font-sans);
  letter-spacing: 0.12em;
  text-transform: uppercase;
}

/* Pages in the middle of the window, with notes in their margin. */
.desk {
  display: grid;
  grid-template-columns: minmax(0, 1fr) minmax(0, 44rem) minmax(0, 1fr);
  gap: 2rem;
  align-content: start;
  padding: clamp(0.75rem, 4vw, 2.5rem) clamp(0.6rem, 2vw, 1.5rem) 3rem;
  outline: 0;
  scroll-margin-top: 5rem;
}

.desk > * { grid-column: 2 }
.desk > aside { position: sticky; top: 5rem; grid-area: 1 / 3; align-self: start; max-width: 16rem; max-height: calc(100dvh - 7rem); overflow-y: auto }
.pages { display: grid; grid-template-columns: minmax(0, 1fr); gap: 1rem; align-content: start }

@media (max-width: 72rem) {
  .desk { grid-template-columns: minmax(0, 44rem); justify-content: center }
  .desk > * { grid-column: 1 }
  .desk > aside { position: static; grid-area: auto; max-width: none; max-height: none; padding-inline: 1rem }
}

/* An author's main sheet, with panels beside it. */
.workbench { display: grid; grid-template-columns: minmax(0, 1fr) 20rem; gap: 1.5rem; align-items: start; max-width: none }
.workbench > aside { display: grid; gap: 1rem; margin: 0 }

.panel {
  display: grid;
  grid-template-columns: minmax(0, 1fr);
  gap: 0.75rem;
  padding: 1.1rem 1.25rem;
  border: 1px solid var(--border);
  border-radius: var(--radius);
  background: var(--paper);
  overflow-wrap: anywhere;
}

.panel > *, .workbench > * { margin: 0 }

@media (max-width: 56rem) {
  .workbench { grid-template-columns: minmax(0, 1fr) }
}

/* A choice that's on offer. */
.option {
  display: flex;
  gap: 0.8rem;
  align-items: center;
  padding: 0.8rem 1rem;
  border: 1px solid var(--input);
  border-radius: var(--radius);
  font: 1.15rem/1.35 var(--font-book);
  cursor: pointer;
}

.option:hover, .option:has(:checked) { border-color: var(--primary-text) }
.option:has(:checked) { background: color-mix(in srgb, var(--primary) 8%, transparent) }

@media print {
  body { background: none }
  .shell > header { display: none }
}

.sign-in { width: 100%; max-width: 24rem; margin-inline: auto }
.signed-out { visibility: hidden }
.sign-in-again { width: 26rem; border: 0; background: none; box-shadow: none }
.sign-in-again[open] { display: grid; gap: 1rem }
.sign-in-again > .row { order: -1 }
.sign-in-again::backdrop { background: var(--background) }
fieldset[name=code] { display: contents }
