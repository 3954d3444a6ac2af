.desks {
  display: grid;
  grid-template-columns: repeat(auto-fill, minmax(9rem, 1fr));
  gap: 0.5rem;
  margin: 0;
  padding: 0;
}

.desks li {
  display: flex;
  align-items: center;
  gap: 0.5rem;
  min-height: 3.25rem;
  margin: 0;
  padding: 0.375rem 0.625rem;
  border-width: 1px;
  border-style: solid;
  border-radius: var(--radius);
  line-height: 1.25;
  overflow-wrap: anywhere;
}

.desks small { display: block; color: var(--muted-foreground); font-weight: 400 }
.desks .me { box-shadow: 0 0 0 1px var(--tone); font-weight: 600 }
.desks .vacant { justify-content: center; border: 1px dashed var(--input); color: var(--muted-foreground) }

.place { min-width: 1.25rem; color: var(--muted-foreground); font-weight: 600; text-align: center }
.list small { white-space: normal }
