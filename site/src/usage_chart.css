.chart { display: grid; grid-template-columns: minmax(0, 1fr); gap: 0.25rem 1rem; align-items: center }
.chart h3 { margin: 0; overflow-wrap: anywhere }
.axis { display: flex; grid-column: -2; justify-content: space-between }
.letters small { flex: 1; text-align: center }

@media (min-width: 40rem) {
  .chart { grid-template-columns: 8rem minmax(0, 1fr) }
}

/* The line across the middle is the team's share. */
.days { display: flex; height: 4.5rem; background: linear-gradient(var(--border), var(--border)) center / 100% 1px no-repeat }
.days > * { flex: 1; min-width: 0 }
.days a { display: grid; grid-template-rows: 1fr 1fr; justify-items: center; border-radius: 4px }
.days a:hover { background: var(--muted) }
.days a span { width: min(70%, 2rem); background: var(--tone) }
.days .borrowed { align-self: end; border-radius: 3px 3px 0 0 }
.days .unused { border-radius: 0 0 3px 3px }
