/* On a phone, a team's name is above its seven shares, and each field has a heading of its own. */
.share-row { display: grid; grid-template-columns: repeat(7, minmax(0, 1fr)); gap: 0.25rem; align-items: start }
.share-row input { width: 100%; min-width: 0 }
.share-row small { display: block }
.name { grid-column: span 4 }
.all-week { grid-column: span 2 }
.team > button { grid-area: 1 / 7; align-self: end; justify-self: end }
.share, .all-week { text-align: center }
.share input, .all-week input { padding-inline: 0; text-align: center; appearance: textfield }
.share input::-webkit-inner-spin-button { display: none }
.headings { display: none; font-weight: 500 }
.unshared .name { grid-column: span 7; color: var(--muted-foreground) }
.team, .unshared { padding-top: 0.75rem; border-top: 1px solid var(--border) }
.lost { margin-block: 0.25rem 0 }
output:empty { position: absolute }

@media (min-width: 48rem) {
  .share-row { grid-template-columns: minmax(0, 1fr) 5.5rem repeat(7, 3.5rem) 2.25rem; gap: 0.375rem }
  .headings { display: grid }
  .team { margin-top: -0.5rem; padding-top: 0; border-top: 0 }
  .team small[aria-hidden] { display: none }
  .name, .all-week, .team > button { grid-area: auto; align-self: start }
  .all-week { padding-inline-end: 0.75rem }
  .unshared .name { grid-column: span 2 }
}
