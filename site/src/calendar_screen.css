.week {
  display: grid;
  grid-template-columns: repeat(auto-fill, minmax(10rem, 1fr));
  gap: 0.75rem;
  margin: 0;
  padding: 0;
  list-style: none;
}

@media (min-width: 60rem) {
  .week { grid-template-columns: repeat(var(--days), minmax(0, 1fr)) }
  .day { grid-column: var(--column) }
}

.day { position: relative; display: flex; flex-direction: column; gap: 0.625rem; margin: 0; padding: 0.875rem }
.day:hover { border-color: var(--primary) }
.day.closed { border-style: dashed; background: none; box-shadow: none; color: var(--muted-foreground) }
.day h3 { display: flex; flex-wrap: wrap; align-items: center; justify-content: space-between; min-height: 1.5rem }

/* The link covers its whole card, and the button lies over that. */
.day h3 a { color: inherit; text-decoration: none }
.day h3 a::after { content: ""; position: absolute; inset: 0 }
.day :global(button), .day .badge { position: relative }

.figures { display: grid; flex: 1; align-content: start; gap: 0.125rem; overflow-wrap: anywhere }
