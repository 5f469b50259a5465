.waves { container-type: inline-size }
.wave { display: grid; grid-template-columns: minmax(0, 1fr) 8rem 5.75rem 5.75rem 6.75rem 2rem; gap: 0.5rem; align-items: start }
.wave input { width: 100%; min-width: 0 }
.wave label { gap: 0.125rem }
.wave label span { color: var(--muted-foreground); font-size: 0.8125rem; font-weight: 400 }
.wave button { margin-top: 1.5rem }

@container (max-width: 40rem) {
  .wave { grid-template-columns: repeat(2, minmax(0, 1fr)); padding-top: 0.75rem; border-top: 1px solid var(--border) }
  .name { grid-area: 1 / 1 / auto / -1; margin-inline-end: 2.5rem }
  .wave button { grid-area: 1 / 2; justify-self: end }
  /* This puts the two paces side by side. */
  .pace { order: 1 }
}
