.legend { --gap: .35rem 1rem; padding: 0; list-style: none; font-size: .85rem; color: var(--muted-foreground) }
.legend li { display: flex; align-items: center; gap: .35rem; margin: 0 }
.swatch { width: .9rem; height: .9rem; border-radius: .25rem }

.desks { display: grid; grid-template-columns: repeat(auto-fill, minmax(9.25rem, 1fr)); gap: 1.1rem .6rem; padding: 0; list-style: none }
.desks li { display: grid; margin: 0 }

.desk, .swatch {
  --tone: var(--muted-foreground);
  border: 1.5px solid color-mix(in srgb, var(--tone) 55%, transparent);
  background: color-mix(in srgb, var(--tone) 9%, var(--card));
}

.desk {
  position: relative;
  display: grid;
  grid-template-columns: 1fr auto;
  grid-template-rows: minmax(2.2rem, auto) auto 1fr;
  min-height: 5.75rem;
  padding: .55rem .65rem;
  border-radius: var(--radius);
  color: var(--foreground);
  text-decoration: none;
}

/* This is the desk's chair, which is filled in if someone sits there. */
.desk::after { content: ""; position: absolute; inset: calc(100% + 3px) 35% auto; height: .4rem; border-radius: 0 0 1rem 1rem; background: var(--border) }
.desk:not(:has(.occupant.muted))::after { background: var(--muted-foreground) }
.desk:hover { border-color: var(--tone); box-shadow: 0 2px 8px #0002 }
.desk-label { align-self: start; overflow-wrap: anywhere; font-variant-numeric: tabular-nums }
.occupant, .desk small { grid-column: 1 / -1; overflow-wrap: anywhere; line-height: 1.3 }
.desk small { color: var(--tone) }

.taken { border-color: var(--border); background: var(--card) }
.mine { --tone: var(--primary-foreground); border-color: var(--primary); background: var(--primary); color: var(--tone) }
.free { --tone: var(--success) }
.leaving { --tone: var(--warning) }
.promised, .offered { --tone: light-dark(#7440b8, #c4a5f3) }
.offered { border-style: dashed }
.temporary { border-style: dashed; background: none }
