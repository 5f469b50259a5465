.segment {
  display: grid;
  grid-template-columns: minmax(0, 1fr) 5.5rem 9.5rem 6.5rem 2rem;
  gap: 0.5rem;
  align-items: start;
  flex: 1;
  min-width: 0;
}
.segment input, .segment select { width: 100%; min-width: 0 }
.headings { margin: 0 0.75rem -0.75rem 2.5625rem; color: var(--muted-foreground); font-size: 0.8125rem }
.times { align-self: center; font-variant-numeric: tabular-nums; font-size: 0.875rem }
.segment button { align-self: center }

@media (max-width: 48rem) {
  .segment { grid-template-columns: 5.5rem minmax(0, 1fr) 2rem; padding-block: 0.5rem }
  .headings { display: none }
  .street, .times { grid-column: 1 / -1 }
  .times { order: 1 }
}
