.switches { container-type: inline-size; display: flex; flex-wrap: wrap; gap: 6px }

/* A switch is never narrower than its longest word, and takes another row if it has to. */
.dish-switch {
  display: flex;
  flex: 1 1 min-content;
  align-items: center;
  gap: 6px;
  max-width: 240px;
  padding: 5px 10px 5px 6px;
  border: 1.5px dashed var(--input);
  border-radius: 24px;
  cursor: pointer;
  transition: background 0.2s, border-color 0.2s;
}

.dish-switch:has(:checked) {
  border: 1.5px solid var(--dish);
  background: color-mix(in srgb, var(--dish) 13%, var(--panel));
}

.emoji { flex: none; width: 32px; font-size: 23px; line-height: 32px; text-align: center; transition: 0.3s }
.dish-switch:not(:has(:checked)) .emoji { filter: grayscale(1); opacity: 0.6; scale: 0.85 }

.words { display: grid; flex: 1; align-content: space-between; min-width: 0; line-height: 1.15 }
.words b { max-width: 9em; font-size: 0.9rem; overflow-wrap: break-word; word-break: keep-all }
.words small { color: var(--muted-foreground); font-weight: normal; white-space: nowrap }

input { flex: none; margin: 0 }
input:checked { background-color: var(--dish); border-color: var(--dish) }

/* Where there's no room for the toggles, the whole of each tile is its switch. */
@container (max-width: 780px) {
  .dish-switch { position: relative }
  .dish-switch:has(:focus-visible) { outline: 2px solid var(--ring) }
  input { position: absolute; inset: 0; width: 100%; height: 100%; opacity: 0; cursor: pointer }
}

@media (max-width: 639px) {
  .switches { gap: 5px }
  .dish-switch { flex: 1; min-width: min-content; flex-direction: column; gap: 0; padding: 3px 2px 5px; border-radius: 14px }
  .words { max-width: 100%; text-align: center }
  .words b, .words small { font-size: 0.72rem }
}
