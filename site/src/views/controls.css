.name-field { width: 100%; min-width: 0; padding-inline: 6px; text-overflow: ellipsis }
.name-field:not(:hover, :focus) { border-color: var(--resting-border, transparent); background: transparent; box-shadow: none }

.like { position: relative; display: inline-flex; align-items: center; gap: 5px; vertical-align: middle }
.like input { position: absolute; inset: 0; z-index: 1; width: 100%; height: 100%; margin: 0; opacity: 0; cursor: pointer }

.dish-name { font-size: 0.85rem; font-weight: normal; line-height: 1.15; overflow-wrap: anywhere }

.like .plate {
  display: grid;
  flex: none;
  place-items: center;
  width: 30px;
  height: 30px;
  border: 1px dashed var(--input);
  border-radius: 50%;
  font-size: 15px;
  line-height: 1;
  opacity: 0.5;
  filter: grayscale(1);
  transition: 0.15s;
}

.like:hover .plate { opacity: 0.8; filter: none }
.like :focus-visible + .plate { outline: 2px solid var(--ring); outline-offset: 1px; opacity: 0.8 }

.like :checked + .plate {
  border: 2px solid var(--dish);
  background: color-mix(in srgb, var(--dish) 20%, transparent);
  opacity: 1;
  filter: none;
}
