.your-day > div { display: grid; flex: 1 1 16rem; gap: 0.25rem }
.your-day :global(.standing) { font-size: 1.125rem }
