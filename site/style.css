@import "stet/look";

@palette { color: #b4432b; gray: warm }

:root {
  --font-heading: "Iowan Old Style", "Palatino Linotype", Palatino, Georgia, "Liberation Serif", serif;
  --radius: 10px;
  --paper: light-dark(#fbf6ec, #1d1916);
  --panel: light-dark(#fffdf8, #28231f);
  --cloth: light-dark(#f4ead6, #2d3a3c);
  --check: light-dark(#b98a4a17, #ffffff08);
  --wood: light-dark(#e6cda3, #4a382a);
  /* The china and what's drawn on it keep their colors in the dark. */
  --china: #fffdf7;
  --ink: #35281f;
}

.dish-0 { --dish: #dd4b32 }
.dish-1 { --dish: #e8a013 }
.dish-2 { --dish: #3d9a50 }
.dish-3 { --dish: #2f7fd0 }
.dish-4 { --dish: #9455b8 }

html, body { background: var(--paper) }

h2, h3 { font-family: var(--font-heading) }

/* The picture keeps its shape, so the window's height decides how wide the page can be. */
.page { max-width: clamp(1120px, 150dvh + 130px, 1640px); margin-inline: auto; padding: 14px 20px }

.masthead { display: flex; flex-wrap: wrap; align-items: center; gap: 8px 16px; margin-bottom: 8px }
.masthead hgroup { flex: 1 1 320px; display: flex; flex-wrap: wrap; align-items: baseline; gap: 0 14px }
.masthead h1 { margin: 0; font-size: 1.9rem; letter-spacing: -0.01em; white-space: nowrap }
.masthead p { margin: 0; color: var(--muted-foreground) }

.notice { display: flex; align-items: center; justify-content: space-between; gap: 12px; margin-bottom: 14px }
.notice button { flex: none }

main { display: grid; grid-template-columns: minmax(0, 1fr) 380px; gap: 20px; align-items: start }

.spread { display: grid; grid-template-columns: minmax(0, 1fr); gap: 10px }

.cloth {
  position: relative;
  overflow: hidden;
  border-radius: 16px;
  background:
    repeating-linear-gradient(0deg, var(--check) 0 22px, transparent 22px 44px),
    repeating-linear-gradient(90deg, var(--check) 0 22px, transparent 22px 44px),
    var(--cloth);
  box-shadow: 0 0 0 1px var(--border), 0 1px 4px #3a251030;
}

/* This goes just under the empty table's words. */
.cloth .offer { position: absolute; top: 50%; left: 50%; translate: -50% 22px; box-shadow: 0 0 0 1px var(--input) }

.panel {
  --background: var(--panel);
  padding: 6px 18px 14px;
  border-radius: 16px;
  background: var(--panel);
  box-shadow: 0 0 0 1px var(--border);
}

.panel [role="tabpanel"] { padding-top: 16px }

/* In their usual corner, they would cover the sheet's Apply. */
.page:has(.paste) .toasts { --toasts-inset: 1rem 1rem auto auto }

@media (max-width: 1040px) {
  main { grid-template-columns: minmax(0, 1fr) }
}

@media (max-width: 639px) {
  .page { padding-inline: 10px }
  .masthead h1 { font-size: 1.6rem }
  .masthead .row { flex: 1 1 100%; justify-content: end; row-gap: 2px }
  .panel { padding-inline: 12px }
}

@media (prefers-reduced-motion: reduce) {
  #stage * { transition: none !important; animation: none !important }
}
