.tiles { display: grid; grid-template-columns: repeat(auto-fit, minmax(9.5rem, 1fr)); gap: 0.75rem; list-style: none; margin-top: 1.75rem; padding: 0 }
.tiles li { position: relative; display: flex; flex-direction: column; align-items: start; gap: 0.5rem; margin: 0; padding: 0.875rem 1rem; border-top: 3px solid var(--edge) }
.tiles li:has(a):hover { background: var(--muted) }
.tile-success { --edge: var(--accepted) }
.tile-warning { --edge: var(--waiting) }
.tile-danger { --edge: var(--objected) }
.tiles h3 { margin: 0; font-size: 1rem; overflow-wrap: anywhere }
.tiles a { color: inherit; text-decoration: none }
.tiles a::after { content: ""; position: absolute; inset: 0 }
.tiles small { margin-top: auto }
.tiles q { display: -webkit-box; -webkit-box-orient: vertical; -webkit-line-clamp: 3; overflow: hidden; overflow-wrap: anywhere; font-size: 0.8125rem }
