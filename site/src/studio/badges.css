.facts { display: flex; flex-wrap: wrap; gap: 0.3rem; margin: 0; padding: 0; list-style: none }
.facts:empty { display: none }
li { max-width: 100%; height: auto; margin: 0; padding-block: 0.15rem; font-size: 0.8125rem; white-space: normal; overflow-wrap: anywhere }
b { font-variant-caps: all-small-caps; letter-spacing: 0.05em }
.ending { justify-self: start; margin: 0; background: var(--primary); color: var(--primary-foreground); font-size: 0.8125rem }
