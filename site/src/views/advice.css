.recommendation { display: grid; grid-template-columns: auto minmax(0, 1fr); align-items: center; gap: 10px 14px }
.recommendation > :is(.verdict, button) { grid-column: 1 / -1 }

.duo { display: flex }
.duo span {
  display: grid;
  place-items: center;
  width: 58px;
  height: 58px;
  border: 2.5px solid var(--dish);
  border-radius: 50%;
  background: color-mix(in srgb, var(--dish) 20%, transparent);
  font-size: 26px;
}
.duo span + span { margin-left: -14px }

hgroup p { margin: 0; color: var(--muted-foreground) }
h2 { margin: 0; font-size: 1.5rem; line-height: 1.15 }
h2, .verdict { overflow-wrap: anywhere }
.verdict { margin: 0; line-height: 1.5 }

h3 { margin: 20px 0 6px; font-size: 1.05rem }
h3 small { color: var(--muted-foreground); font: 400 0.78rem var(--font-sans) }

.ranking { margin: 0 -8px; padding: 0; list-style: none }
.ranking li { margin: 0 }

.rival {
  display: grid;
  grid-template-columns: minmax(0, 1fr) 36% 3ch;
  align-items: center;
  gap: 8px;
  width: 100%;
  min-height: 33px;
  padding: 0 8px;
  border-radius: 8px;
  text-align: start;
}
.rival:hover, .rival[aria-pressed="true"] { background: var(--accent) }
.rival b { text-align: end; font-variant-numeric: tabular-nums }
.pair-name { padding-block: 4px; line-height: 1.2; white-space: normal }
.pair-name span { display: inline-block; overflow-wrap: anywhere }

.meter { display: flex; height: 12px; overflow: hidden; border-radius: 6px; background: var(--muted) }
.meter span { background: var(--dish); transition: width 0.5s }
:is(.meter, h3) .both { background: light-dark(#5d4a3c, #eadfcb) }
.swatch { display: inline-block; width: 16px; height: 9px; border-radius: 2px }
