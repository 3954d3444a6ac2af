form { max-width: 56rem }

/* On a phone, a team's name is above its seven shares, and each field has a heading of its own. */
.share-row { display: grid; grid-template-columns: repeat(7, minmax(0, 1fr)); gap: 0 0.25rem; align-items: end }
.share-row input { width: 100%; min-width: 0 }
.heading { display: block; margin-top: 0.25rem }
.headings { display: none; font-weight: 500 }
.team, .unshared { padding-top: 0.5rem; border-top: 1px solid var(--border) }
.team .name { grid-area: 1 / span 4; align-self: start }
.team .all-week { grid-area: 1 / span 2; align-self: start }
.team > button { grid-area: 1 / 7; justify-self: end }
.share, .all-week { text-align: center }
.share input, .all-week input { padding-inline: 0; text-align: center; appearance: textfield }
.share input::-webkit-inner-spin-button { display: none }

/* A share's parts are items of its row, so that a message about it can have the row's whole width. */
.team .share { display: contents }
.team .share .heading { grid-row: 2 }
.team .share input { grid-row: 3 }
.team .share .was { grid-row: 4 }
.team .share :global(.field-error) { grid-column: 1 / -1; text-align: start }

.closed input { border-style: dashed; background: var(--muted) }
.closed-mark { display: block; color: var(--muted-foreground); font-size: 0.6875rem; font-weight: 400 }

.changed input { border-color: var(--primary); background: color-mix(in oklab, var(--primary) 12%, var(--card)); font-weight: 600 }
.was { color: var(--primary); font-size: 0.75rem }

.unshared { align-items: start }
.unshared .name { grid-column: span 7; color: var(--muted-foreground) }
.lost, .kept { margin-block: 0.25rem 0 }
output:empty { position: absolute }

@media (min-width: 56rem) {
  .share-row { grid-template-columns: minmax(0, 1fr) 5.5rem repeat(7, 3.5rem) 2.25rem; column-gap: 0.375rem }
  .heading { display: none }
  .headings { display: grid }
  .team { align-items: start; margin-top: -0.5rem; padding-top: 0; border-top: 0 }
  .team .name, .team .all-week, .team .share input, .team > button { grid-area: 1 / auto }
  .team .share .was { grid-row: 2 }
  .team::before { content: ""; grid-area: 2 / span 2 }
  .all-week { padding-inline-end: 0.75rem }
  .unshared .name { grid-column: span 2 }
}
