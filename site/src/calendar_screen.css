.week-group { --gap: 0.5rem; padding-bottom: 0.75rem }

.week {
  display: grid;
  grid-template-columns: repeat(auto-fill, minmax(10rem, 1fr));
  gap: 0.75rem;
  margin: 0;
  padding: 0;
  list-style: none;
}

/* The days of this week that have passed keep the others in their columns. */
.gone { display: none; margin: 0; padding: 1rem 0.875rem; border-radius: 1rem; background: color-mix(in oklab, var(--muted) 50%, transparent); color: var(--muted-foreground) }

@media (min-width: 60rem) {
  .week { grid-template-columns: repeat(var(--days), minmax(0, 1fr)) }
  .gone { display: block }
}

.day { position: relative; display: flex; flex-direction: column; gap: 0.625rem; margin: 0; padding: 0.875rem }
.day:hover { border-color: var(--primary) }
.day.closed { border-style: dashed; background: none; box-shadow: none; color: var(--muted-foreground) }
.day h3 { display: flex; flex-wrap: wrap; align-items: center; justify-content: space-between; min-height: 1.5rem }

/* The link covers its whole card, and the button lies over that. */
.day h3 a { display: flex; align-items: center; gap: 0.125rem; color: inherit; text-decoration: none }
.day h3 a :global(svg) { color: var(--muted-foreground) }
.day h3 a::after { content: ""; position: absolute; inset: 0 }
.day :global(button), .day .badge { position: relative }

.figures { display: grid; flex: 1; align-content: start; gap: 0.125rem; overflow-wrap: anywhere }
.figures p { margin: 0 }
