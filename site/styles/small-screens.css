@media (width < 80rem) {
  .masthead > p { display: none; }
}

/* The page becomes one column that scrolls, and a panel becomes a sheet along the bottom. */
@media (width < 64rem) {
  .app { display: block; height: auto; }
  .app:has(.editor) { padding-bottom: 50dvh; }
  main { padding: 0.6rem; }
  aside { width: auto; padding: 0 0.6rem 0.6rem; }

  .editor {
    position: fixed;
    inset: auto 0 0;
    z-index: 10;
    max-height: 50dvh;
    border-radius: 14px 14px 0 0;
    box-shadow: 0 -4px 24px #0003;
  }
}

@media (40rem < width < 64rem) {
  aside { display: grid; grid-template-columns: 1fr 1fr; align-items: start; }
}

@media (width <= 40rem) {
  .masthead { gap: 0; padding: 0 0.25rem 0 0.6rem; }
  .masthead h1 { gap: 0; margin: 0; }
  .masthead h1 span { font-size: 0; }
  .masthead > button { padding-inline: 0.6rem; }
  .conditions > span { width: 100%; }

  /* Each strip gets the whole width, under its name and its figure. */
  .timeline { min-width: 0; }
  .line { grid-template-columns: minmax(0, 1fr) auto; padding-block: 0.15rem; }
  .line > :is(.strip, .legend, .sky) { grid-area: 2 / 1 / 3 / 3; margin-inline: 0.75rem; }
  .lane > .name { padding-left: 0.75rem; }
  .name > .plain { flex: 0 1 auto; }
  .name > .end { margin-left: 0; }
  .legend { flex-wrap: wrap; gap: 0 0.6rem; }
  .board { overflow: clip; }
  .ruler { padding-top: 0.6rem; }
  .ruler > .name { margin-bottom: 0.6rem; padding: 0 0.75rem; }
  .playhead { inset-inline: 0.75rem; z-index: 4; }
  .report td:has(.strip) { grid-column: 1 / -1; flex-basis: 100%; }
}
