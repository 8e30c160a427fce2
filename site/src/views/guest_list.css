.new-guests { display: grid; gap: 8px; margin-bottom: 12px }
.new-guests textarea { min-height: 0; max-height: 7rem; resize: none }
.new-guests .muted { margin-right: 6px }
.new-guests button { margin-left: auto }
.new-guests p { margin: 0 }

.likes { display: flex; align-items: center; gap: 2px }

.search { width: 100%; max-width: none }

.guests { max-height: 470px; margin-top: 8px }
.guests :global(td) { padding: 3px 2px }
.guests :global(th) { padding-inline: 8px }
