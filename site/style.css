@import "stet/look";

@palette { color: #b4571c; gray: warm; buttons: ink }

:root {
  --font-size: 14px;
  --font-heading: "Iowan Old Style", "Palatino Linotype", Charter, Georgia, serif;
  --radius: 8px;
  --gutter: max(clamp(0.75rem, 2vw, 1.75rem), (100vw - 110rem) / 2);

  --sand: light-dark(#f4ecdd, #12121f);
  --paper: light-dark(#fffdf8, #1c1c2e);
  --rule: light-dark(#e7dcc7, #31314a);
  --track: light-dark(#efe7d7, #2b2b42);
  --highlight: light-dark(#b4571c16, #ffffff14);
  --limited: light-dark(#a9b3c4, #5d6785);
  --blame: light-dark(#dc2f68, #ff6493);
  --weak: light-dark(#b4481c, #f59b6b);
}

/* The look's own surfaces follow the page's sand and night. */
:root {
  --background: var(--paper);
  --card: var(--paper);
  --popover: var(--paper);
  --muted: var(--track);
  --secondary: var(--track);
  --accent: var(--track);
  --border: var(--rule);
}

html, body { background: var(--sand); }

main { display: grid; gap: 0.85rem; padding: 0.85rem var(--gutter) 2rem; }

.board, .close-up { display: grid; grid-template-columns: minmax(0, 1fr); gap: 0.85rem; }

/* Whatever is scrolled to has to clear the selection's bar, whose height viewport.stet measures.
   The bar's own buttons never could, so the page would jump at each of them. */
html:not(:has(.selection-bar :focus)) { scroll-padding-top: calc(var(--bar-height) + 0.5rem); }
.plan, .close-up, .tables { scroll-margin-bottom: 1rem; }

.bar-charts { display: grid; grid-template-columns: repeat(auto-fit, minmax(17rem, 1fr)); gap: 0.85rem; }

@media (width >= 56rem) {
  .board { grid-template-columns: minmax(0, 1fr) minmax(0, 1fr); }
  .close-up { grid-template-columns: minmax(0, 2fr) minmax(19rem, 1fr); }
  .board > :is(.clues, .bar-charts) { grid-column: 1 / -1; }

  /* The clues change height as bars are pressed, and mustn't move the bars. */
  .board > .clues { order: 1; }
}

@media (width >= 77rem) {
  /* The clues run down beside both rows. If they need more, it goes below the bars. */
  .board { grid-template: auto 1fr / minmax(0, 1fr) minmax(0, 1.1fr) minmax(21rem, 0.78fr); }
  .board > .clues { grid-area: 1 / 3 / 3; }
  .board > .bar-charts { grid-column: 1 / 3; grid-template-columns: repeat(3, minmax(0, 1fr)); align-self: start; }
}

.panel {
  display: flex;
  flex-direction: column;
  gap: 0.6rem;
  min-width: 0;
  padding: 0.8rem 1rem;
  background: var(--paper);
  border: 1px solid var(--rule);
  border-radius: 12px;
}

.panel > header { display: flex; flex-wrap: wrap; gap: 0.4rem 1rem; align-items: center; justify-content: space-between; min-height: 2rem; }
.panel h2 { margin: 0; font-size: 1.12rem; }
.panel h2:focus-visible { outline: 2px solid var(--ring); outline-offset: 0; border-radius: 2px; }
.panel p { margin: 0; }
.hint { display: flex; gap: 0.4rem; align-items: center; font-size: 0.88rem; color: var(--muted-foreground); }
.hint strong { color: var(--primary-text); }

.key { display: flex; flex-wrap: wrap; gap: 0.2rem 1.1rem; margin: 0; padding: 0; font-size: 0.82rem; color: var(--muted-foreground); }
.key li { display: flex; gap: 0.35rem; align-items: center; margin: 0; }
:where(.key i) { width: 0.8rem; height: 0.8rem; }

/* The table of sweeps has too many columns for a small laptop at the usual spacing. */
@media (width < 77rem) { .tables table { --spacing: 3px; } }

.picker { display: flex; gap: 0.3rem; align-items: center; }
.picker select { width: auto; }

/* Each cause has one color, wherever it's drawn. */
.tone-restored { --tone: light-dark(#1f9482, #3cc4ad); }
.tone-worn-brush { --tone: var(--blame); }
.tone-robot { --tone: light-dark(#a31d1d, #ff8b7a); }
.tone-stubborn { --tone: light-dark(#e08c0b, #f5b133); }
.tone-dew { --tone: light-dark(#3a90e8, #62b0ff); }
.tone-storm { --tone: light-dark(#859400, #b9e03f); }
.tone-lone-robot { --tone: light-dark(#9670dc, #b99bf7); }
.tone-unexplained { --tone: light-dark(#8b8578, #a9a6b8); }
.tone-interrupted { --tone: light-dark(#5b4632, #e8d9c0); }

@media (forced-colors: active) {
  /* A contrast theme wipes out backgrounds, so what's drawn with them keeps its own colors. */
  .key i { forced-color-adjust: none; }

  /* The look fills a pressed button, which would drown the colors in it. These get a ring. */
  button.plain:is([aria-pressed="true"], [aria-current]) {
    position: relative;
    forced-color-adjust: auto;
    color: ButtonText;
    background: none;

    &::after { content: ""; position: absolute; inset: -3px; border: 3px solid Highlight; border-radius: inherit; }
    &:focus-visible { outline-offset: 4px; }
  }
}
