/* The three strokes are the blue line that's painted along a marathon's course. */
.banner {
  --dashes: repeating-linear-gradient(to right, #60a5fa 0 3.5rem, transparent 3.5rem 5.5rem);
  padding: 2rem 2rem 3.75rem;
  border-radius: calc(var(--radius) * 2);
  color: white;
  background:
    var(--dashes) 2rem calc(100% - 2rem) / 100% 3px no-repeat,
    var(--dashes) 2rem calc(100% - 1.625rem) / 100% 3px no-repeat,
    var(--dashes) 2rem calc(100% - 1.25rem) / 100% 3px no-repeat,
    #16213e;
}
.banner p { margin: 0; color: #c7d7fe; font-weight: 500 }
.banner h1 { margin: 0.25rem 0 0.5rem; color: inherit; font-size: clamp(1.75rem, 5vw, 2.75rem); line-height: 1.1; overflow-wrap: anywhere }
.day { display: flex; align-items: center; gap: 0.5rem; font-size: 1.0625rem }

.finder { align-items: end }
.finder label:first-child { flex: 1 1 12rem; max-width: 22rem }

@media print {
  .banner { padding: 0; background: none; color: inherit }
  .banner p { color: inherit }
  .finder { display: none }
}
