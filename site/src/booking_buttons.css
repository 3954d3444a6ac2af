.book:not(.primary) { background: color-mix(in oklab, var(--primary) 13%, var(--card)); color: var(--primary-text); font-weight: 600 }
.book:not(.primary):hover { background: var(--primary); color: var(--primary-foreground) }
.cancel { border: 1px solid color-mix(in oklab, var(--tone) 45%, var(--card)) }
.choices { display: flex; flex-wrap: wrap; gap: 0.375rem }
.choices > :global(button) { flex: auto }
