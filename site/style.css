@import "stet/look";

/* The blue of the line that is painted along a marathon course. */
@palette { color: #1d4ed8; gray: cool }

:root {
  --accepted: light-dark(#15935f, #34c48a);
  --waiting: light-dark(#e8930c, #f0a531);
  --objected: light-dark(#d92d3a, #f0616b);
}

.sign-in { width: 100%; max-width: 24rem; margin-inline: auto }
.signed-out { visibility: hidden }
.sign-in-again { width: 26rem; border: 0; background: none; box-shadow: none }
.sign-in-again[open] { display: grid; gap: 1rem }
.sign-in-again > .row { order: -1 }
.sign-in-again::backdrop { background: var(--background) }
fieldset[name=code] { display: contents }

main > .alert { max-width: none }
main > .card, main > .with-aside, main > .stack { margin-top: 1.5rem }
.empty { gap: 1rem }
.row-link { color: var(--primary-text); font-weight: 500 }

.short-form { max-width: 28rem }
.account { display: flex; align-items: center; gap: 0.5rem; color: inherit; text-decoration: none }

.with-aside { display: grid; grid-template-columns: minmax(0, 1fr) 19rem; gap: 1.5rem; align-items: start; max-width: none }
.with-aside > aside { position: sticky; top: 4.5rem; grid-column: 2; grid-row: 1 / span 2 }
.timing-fields { display: grid; grid-template-columns: repeat(auto-fit, minmax(8.5rem, 1fr)); gap: 1rem }
.facts { display: grid; grid-template-columns: 1fr auto; gap: 0.375rem 1rem; margin: 0 }
.facts dt { color: var(--muted-foreground); font-weight: 400 }
.facts dd { margin: 0; font-weight: 600; text-align: end; font-variant-numeric: tabular-nums }

@media (max-width: 64rem) {
  .with-aside { grid-template-columns: minmax(0, 1fr) }
  .with-aside > aside { position: static; grid-area: auto }
}

.officer-details { display: grid; gap: 0.25rem; justify-items: start }
.officer-details small { white-space: normal; overflow-wrap: anywhere }

.answer { max-width: 40rem; padding-top: 0.5rem }
.written { white-space: pre-line; overflow-wrap: anywhere }

.effects { display: grid; gap: 0.5rem; list-style: none; margin: 0; padding: 0; max-height: 40vh; overflow: auto }
.effects li { display: flex; justify-content: space-between; align-items: center; gap: 0.5rem; margin: 0 }
