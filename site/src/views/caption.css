/* It stays in view when there are enough side plates or bars to make the picture tall. */
.caption {
  position: sticky;
  bottom: 0;
  display: flex;
  align-items: center;
  gap: 8px 16px;
  min-height: 76px;
  margin: -4px -8px 0;
  padding: 4px 8px;
  background: var(--paper);
}

.words { display: grid; flex: 1; gap: 2px; min-width: 0; overflow-wrap: anywhere }
.guest-card { display: flex; flex: 1; flex-wrap: wrap; align-items: center; gap: 4px 12px; overflow-wrap: anywhere }
b { font: 700 1.15rem var(--font-heading) }
.words span { color: var(--muted-foreground) }
.primary { flex: none; min-width: 11.5rem; min-height: 42px }

@media (max-width: 639px) {
  .caption { flex-direction: column-reverse; align-items: stretch }
  .caption:not(:has(.guest-card)) { position: static }
  .words, .guest-card { flex: none; align-content: start }
  .words { min-height: 84px }
}
