.switches { display: flex; flex-wrap: wrap; gap: 8px }

.dish-switch {
  display: flex;
  flex: 1 1 auto;
  align-items: center;
  gap: 8px;
  min-width: 0;
  max-width: 240px;
  padding: 5px 10px 5px 6px;
  border: 1.5px dashed var(--input);
  border-radius: 999px;
  cursor: pointer;
  transition: background 0.2s, border-color 0.2s;
}

.dish-switch:has(:checked) {
  border: 1.5px solid var(--dish);
  background: color-mix(in srgb, var(--dish) 13%, var(--panel));
}

.emoji { flex: none; width: 32px; font-size: 23px; line-height: 32px; text-align: center; transition: 0.3s }
.dish-switch:not(:has(:checked)) .emoji { filter: grayscale(1); opacity: 0.6; scale: 0.85 }

.words { display: grid; flex: 1; min-width: 0; line-height: 1.15 }
.words b { overflow: hidden; font-size: 0.9rem; text-overflow: ellipsis; white-space: nowrap }
.words small { color: var(--muted-foreground); font-weight: normal }

input { flex: none; margin: 0 }
input:checked { background-color: var(--dish); border-color: var(--dish) }
