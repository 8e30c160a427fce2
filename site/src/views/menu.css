.dishes { --resting-border: var(--border); display: grid; gap: 8px; margin: 0; padding: 0; list-style: none; outline: none }
.dishes:has(li) { margin-bottom: 14px }
.dishes li { display: grid; grid-template-columns: auto minmax(0, 1fr) auto; align-items: center; gap: 0 8px; margin: 0 }
.dishes small { grid-column: 2 / -1; padding-inline: 7px; overflow-wrap: anywhere }

.picture {
  display: grid;
  flex: none;
  place-items: center;
  width: 46px;
  height: 46px;
  padding: 0;
  border: 2.5px solid var(--dish);
  border-radius: 50%;
  background: color-mix(in srgb, var(--dish) 20%, transparent);
  font-size: 22px;
}

.pantry { display: grid; grid-template-columns: repeat(7, 1fr) }
.pantry button { min-width: 0; padding: 0; font-size: 21px }

form { display: grid; grid-template-columns: minmax(0, 1fr) auto; gap: 8px; margin-bottom: 12px }
form p { grid-column: 1 / -1; margin: 0 }
