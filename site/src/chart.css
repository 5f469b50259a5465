.chart { margin: 0; container-type: inline-size; print-color-adjust: exact }
.chart ol { list-style: none; margin: 0; padding: 0; display: block }
.chart li { margin: 0; break-inside: avoid }
.chart p { margin: 0 }

.line { display: grid; grid-template-columns: 17rem minmax(0, 1fr) 7rem; column-gap: 1.25rem; align-items: center }
li .line:hover { background: color-mix(in srgb, var(--muted) 60%, transparent) }
.district { display: flex; align-items: center; gap: 0.625rem; padding-block: 0.75rem 0.25rem; font-weight: 600 }
.street { display: flex; justify-content: space-between; align-items: baseline; gap: 0.5rem; overflow-wrap: anywhere }
.street small { flex: none; color: var(--muted-foreground); font-variant-numeric: tabular-nums }
.hours { text-align: end; font-weight: 500; font-variant-numeric: tabular-nums }
.runners { display: flex; flex-wrap: wrap; column-gap: 1.25rem; padding-bottom: 0.625rem; color: var(--muted-foreground); overflow-wrap: anywhere }

.track { position: relative; grid-column: 2; align-self: stretch; min-height: 1.875rem; direction: ltr }
li .track {
  background: linear-gradient(to right, var(--border) 1px, transparent 1px) 0 0 / calc(100% / var(--steps)) 100%;
  border-right: 1px solid var(--border);
}
.axis .track { min-height: 1.25rem }
.tick { position: absolute; translate: -50%; font-size: 0.75rem; color: var(--muted-foreground); font-variant-numeric: tabular-nums }

.span { position: absolute; top: calc(50% - 0.5rem); height: 1rem; min-width: 2px; border-radius: 2px }
.granted { background: var(--accepted) }
/* To a visitor, green would look like a street that's open. */
.public .granted { background: var(--primary) }
.wanted { background: repeating-linear-gradient(135deg, var(--waiting) 0 5px, color-mix(in srgb, var(--waiting) 55%, white) 5px 8px) }
.refused { background: repeating-linear-gradient(45deg, var(--objected) 0 5px, color-mix(in srgb, var(--objected) 45%, white) 5px 8px) }
.spare { border: 1px dashed var(--accepted); background: color-mix(in srgb, var(--accepted) 8%, transparent) }
/* This covers a bar's top and bottom, so barrier time is thin and keeps the color under it. */
.barrier { border-block: 0.3125rem solid var(--card); border-radius: 0 }

figcaption { display: flex; flex-wrap: wrap; gap: 0.25rem 1.25rem; margin-top: 1rem; font-size: 0.8125rem; color: var(--muted-foreground) }
figcaption span { display: flex; align-items: center; gap: 0.375rem }
figcaption i { width: 1.5rem; height: 0.75rem; border-radius: 2px }
figcaption .shape { height: 1rem; background: var(--muted-foreground) padding-box }

@container (max-width: 44rem) {
  .line { grid-template-columns: minmax(0, 1fr) auto; padding-block: 0.125rem }
  .street { justify-content: start; flex-wrap: wrap; row-gap: 0 }
  .track { grid-column: 1 / -1; grid-row: 2; min-height: 1.375rem; margin-inline: 0.875rem }
}

@container (max-width: 26rem) {
  .tick:nth-child(even) { display: none }
}
