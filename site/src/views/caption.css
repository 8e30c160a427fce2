.caption { display: flex; align-items: center; gap: 8px 16px; min-height: 64px }
.words { display: grid; flex: 1; gap: 2px; min-width: 0; overflow-wrap: anywhere }
.guest-card { display: flex; flex: 1; flex-wrap: wrap; align-items: center; gap: 6px; overflow-wrap: anywhere }
.guest-card b { margin-right: 6px }
b { font: 700 1.15rem var(--font-heading) }
.words span { color: var(--muted-foreground) }
.primary { flex: none; min-width: 11.5rem; min-height: 42px }

@media (max-width: 639px) {
  .caption { flex-direction: column-reverse; align-items: stretch }
  .words, .guest-card { flex: none; align-content: start; min-height: 84px }
}
