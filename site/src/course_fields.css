.course { container-type: inline-size }
.segment {
  display: grid;
  grid-template-columns: minmax(0, 1fr) 4.75rem 8rem 3.5rem 3.5rem 6.75rem 2rem;
  gap: 0.5rem;
  align-items: start;
  flex: 1;
  min-width: 0;
}
.segment input, .segment select { width: 100%; min-width: 0 }
.headings { margin: 0 0.75rem -0.75rem 2.5625rem; color: var(--muted-foreground); font-size: 0.8125rem }
.times { align-self: center; font-variant-numeric: tabular-nums; font-size: 0.875rem }
.segment button { align-self: center }
.minutes span { display: none; color: var(--muted-foreground); font-size: 0.8125rem; font-weight: 400 }
.minutes input::placeholder { font-style: italic }

@container (max-width: 44rem) {
  .segment { grid-template-columns: 3.25rem 1rem 1.75rem minmax(0, 1fr) 2rem; padding-block: 0.5rem }
  .headings { display: none }
  .street { grid-column: 1 / -1 }
  .length, .place, .minutes + .minutes { grid-column: span 2 }
  .minutes, .times { order: 1 }
  .minutes label { gap: 0 }
  .minutes span { display: block }
  .times { grid-column: span 2; padding-top: 1.125rem }
}
