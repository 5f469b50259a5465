.composer { display: grid; grid-template-columns: minmax(0, 1fr) auto; gap: 0.5rem; align-items: start; max-width: none }
.composer textarea { width: 100%; min-height: 2.25rem }
.history { display: grid; gap: 1rem; list-style: none; margin: 0; padding: 0 }
.history > li { display: grid; grid-template-columns: 1.125rem minmax(0, 1fr) auto; gap: 0.75rem; align-items: start; margin: 0 }
.history > li > :global(svg) { margin-top: 0.125rem }
.history p { margin: 0; overflow-wrap: anywhere }
.history blockquote { margin: 0.375rem 0; padding: 0.5rem 0.75rem; border: 0; border-radius: var(--radius); background: var(--muted); color: inherit; width: fit-content }
.history details { margin: 0; padding: 0; border: 0; font-size: 0.8125rem }
.history summary { padding: 0.125rem 0; color: var(--muted-foreground); font-weight: 400; width: fit-content }
