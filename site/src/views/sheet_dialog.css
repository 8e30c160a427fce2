/* It keeps one size, so that nothing moves as the preview grows, and Apply is always in view. */
.paste[open] {
  display: grid;
  grid-template: auto minmax(0, 1fr) auto / minmax(0, 1fr);
  gap: 12px;
  width: min(900px, 100vw - 16px);
  max-width: none;
  height: min(680px, 100dvh - 16px);
  max-height: none;
  padding: 18px;
  overflow-wrap: anywhere;
}

.paste > *, .outcome p { margin: 0 }

/* The padding leaves room for the rings that show the focus. */
.halves { display: grid; grid-template: minmax(0, 1fr) / repeat(2, minmax(0, 1fr)); gap: 12px; margin: -4px }
.source, .outcome { display: grid; grid-template-columns: minmax(0, 1fr); align-content: start; gap: 12px; overflow-y: auto }
.source { padding: 4px }
.source label { grid-template-columns: minmax(0, 1fr) }
.outcome { margin: 4px; padding: 12px 14px; border-radius: var(--radius); background: var(--paper) }

textarea { height: 11rem; field-sizing: fixed; font-family: ui-monospace, monospace; white-space: pre; resize: none }
textarea, select { width: 100% }

ul { display: grid; gap: 4px; margin: 0; padding: 0; list-style: none }
li { margin: 0 }

.ticks { gap: 8px }
.ticks label { display: flex; align-items: start; gap: 8px }
.ticks input { flex: none; margin: 2px 0 0 }
.ticks small { color: var(--muted-foreground); font-weight: normal }

h3 { margin: 0 0 4px; font-size: 1.05rem }

/* Two guests' names may differ only in their spaces. */
.outcome li { white-space: pre-wrap }

footer { display: flex; flex-wrap: nowrap; align-items: center; gap: 8px }
footer p { flex: 1; margin: 0; font-size: 0.9rem }
footer button { flex: none }

@media (max-width: 639px), (max-height: 480px) {
  .paste[open] { height: calc(100dvh - 16px); padding: 14px }
  .halves { display: block; overflow-y: auto }
  .source, .outcome { overflow: visible }
  .outcome { margin-top: 12px }
  textarea { height: 7.5rem }
}
