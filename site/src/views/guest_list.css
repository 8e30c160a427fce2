.new-guests { display: grid; gap: 8px; margin-bottom: 12px }
.new-guests textarea { min-height: 0; max-height: 7rem; resize: none }
.new-guests button { margin-left: auto }
.new-guests p { margin: 0 }

.likes { display: flex; align-items: center; gap: 2px }
.new-guests .likes { flex-wrap: wrap; gap: 6px 12px }

.search { width: 100%; max-width: none }

/* It's never taller than the window, so its heads can be seen with any row. */
.guests { max-height: min(470px, 90dvh); margin-top: 8px }
.guests :global(table) { min-width: 0 }
.guests :global(td) { padding: 3px 2px }
.guests :global(th) { padding-inline: 8px; vertical-align: bottom }

.guests th.dish-heads { overflow: visible; padding: 4px 0 0 }
.dish-heads div {
  --overhang: 56px;
  display: flex;
  flex-direction: column-reverse;
  gap: 2px;
  overflow: clip;
  margin-left: calc(-1 * var(--overhang));
  /* The names overhang the first column, so they start above its head and sort arrow. */
  padding-bottom: 30px;
  pointer-events: none;
}

.dish-name {
  position: relative;
  width: calc(var(--overhang) + 18px + 32px * var(--column));
  padding-right: 6px;
  color: var(--foreground);
  font-size: 0.75rem;
  line-height: 1.05;
  text-align: right;
  white-space: normal;
  overflow-wrap: anywhere;
}
.dish-name::after { content: ""; position: absolute; top: 0; right: 0; width: 2px; height: 100vh; background: var(--dish) }
