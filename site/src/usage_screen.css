.habit {
  --gap: 0.5rem;
  align-content: start;
  border-color: color-mix(in oklab, var(--tone) 45%, var(--card));
  background: color-mix(in oklab, var(--tone) 7%, var(--card));
}

.habit small { white-space: normal }
