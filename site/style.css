@import "stet/look";

@palette { color: #3b5bdb }

/* Each of these colors has one meaning, on every screen. */
:root {
  --radius: 0.625rem;
  --in-share: light-dark(#1f9d76, #3cc79b);
  --borrowed: light-dark(#f0a020, #f2b04a);
  --waiting: light-dark(#8b5cf6, #a98bfa);
  --unused: light-dark(#4c8fe0, #6aa6ee);
}

.in-share, .is-within { --tone: var(--in-share) }
.borrowed, .is-borrowing { --tone: var(--borrowed) }
.turned-away, .is-waiting { --tone: var(--waiting) }
.is-on-hold { --tone: var(--muted-foreground) }
.unused { --tone: var(--unused) }

.is-within, .is-borrowing, .is-waiting {
  border-color: color-mix(in oklab, var(--tone) 55%, var(--card));
  background: color-mix(in oklab, var(--tone) 11%, var(--card));
}

.standing {
  display: flex;
  align-items: center;
  gap: 0.375em;
  color: color-mix(in oklab, var(--tone) 55%, var(--foreground));
}

/* A bar's parts are as wide as their flex-grow says. */
.bar { display: flex; height: 0.5rem; overflow: hidden; border-radius: 1rem; background: var(--border) }
.bar > .in-share, .bar > .borrowed { background: var(--tone) }

.legend { display: flex; flex-wrap: wrap; gap: 0.25rem 1rem; margin-block: 0; padding: 0; color: var(--muted-foreground) }
.legend li { display: flex; align-items: center; gap: 0.375rem; margin: 0 }
.legend li::before { content: ""; width: 0.625rem; height: 0.625rem; border-radius: 3px; background: var(--tone, var(--border)) }

/* On a phone, toasts stay clear of the nav along the bottom. */
@media (max-width: 48rem) {
  .toasts { --toasts-inset: auto 1rem 4.5rem auto }
}

.sign-in { width: 100%; max-width: 24rem; margin-inline: auto }
.signed-out { visibility: hidden }
.sign-in-again { width: 26rem; border: 0; background: none; box-shadow: none }
.sign-in-again[open] { display: grid; gap: 1rem }
.sign-in-again > .row { order: -1 }
.sign-in-again::backdrop { background: var(--background) }
fieldset[name=code] { display: contents }
