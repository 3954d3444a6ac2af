.your-day > div:first-child { display: grid; flex: 1 1 16rem; gap: 0.25rem }
.your-day :global(.standing) { font-size: 1.125rem }
.lists { --gap: 2.5rem; padding-top: 1rem }
.stats { grid-template-columns: repeat(4, 1fr) }
.stats > div { border: 0 }
