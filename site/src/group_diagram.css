.scroller { overflow-x: auto }
.diagram { --stop: 12.75rem; --arrow: 2rem; --line: var(--input); width: fit-content; min-width: min-content }
ol { display: grid; grid-auto-flow: column; grid-auto-columns: minmax(8rem, var(--stop)); gap: var(--arrow); margin: 0; padding: 0; list-style: none }

.stop {
  position: relative;
  display: grid;
  grid-template-columns: 1fr auto;
  grid-template-rows: minmax(1.9rem, auto) auto 1fr;
  margin: 0;
  padding: .55rem .7rem;
  border: 1.5px solid var(--border);
  border-radius: var(--radius);
  background: var(--muted);
}

.stop-label { align-self: start; overflow-wrap: anywhere }
.name, small { grid-column: 1 / -1; overflow-wrap: anywhere }
.name { font-weight: 500 }
small :global(.status) { align-items: baseline; font-size: .78rem; white-space: normal }
.outside { border-style: dashed; border-color: var(--line); background: none }
.vacant { border-color: var(--success-mark); background: var(--success-soft); color: var(--success) }
.refused { border-color: var(--destructive); background: var(--destructive-soft) }

/* These are the shaft and the head of the arrow that leads to a stop. */
.stop + .stop::before, .stop + .stop::after { content: ""; position: absolute; top: 50%; right: calc(100% + 6px); translate: 0 -50% }
.stop + .stop::before { width: calc(var(--arrow) - 10px); border-top: 2px solid var(--line) }
.stop + .stop::after { width: 9px; height: 9px; border: solid var(--line); border-width: 2px 2px 0 0; rotate: 45deg }

/* The look keeps a paragraph to a readable width, but this one has to span the cards. */
.way-back { position: relative; display: flex; align-items: end; justify-content: center; contain: inline-size; max-width: none; min-height: 1.6rem; padding: 0 1rem; margin: .4rem 1.5rem .75rem; border: solid var(--line); border-width: 0 2px 2px; border-radius: 0 0 .8rem .8rem }
.way-back span { position: sticky; inset-inline: 2.5rem; max-width: 30rem; translate: 0 .65rem; padding: 0 .5rem; background: var(--card); color: var(--muted-foreground); font-size: .8rem; overflow-wrap: anywhere }
.arrowhead { position: absolute; top: -8px; left: -12px; width: 22px; height: 22px; color: var(--line) }
.way-up { display: none }

@media (width < 40rem) {
  .diagram { --arrow: 1.5rem; width: auto }
  ol { grid-auto-flow: row; grid-template-columns: 1fr }
  .stop { grid-template-rows: auto; grid-template-columns: auto 1fr; column-gap: .6rem }
  .stop > :global(.avatar), .arrowhead { display: none }
  .name { grid-column: 2 }
  .stop + .stop::before, .stop + .stop::after { inset: auto 50% calc(100% + 6px) auto; translate: 50% 0 }
  .stop + .stop::before { width: 0; height: calc(var(--arrow) - 9px); border-right: 2px solid var(--line) }
  .stop + .stop::after { rotate: 135deg }

  /* Here the closing arrow runs up beside the cards, and .way-back is only its caption. */
  .closed { display: grid; grid-template-columns: 1.5rem 1fr }
  .way-up { display: block; position: relative; grid-area: 1 / 1; margin: 1.75rem .25rem 1.75rem 0; border: solid var(--line); border-width: 2px 0 2px 2px; border-radius: .6rem 0 0 .6rem }
  .way-up::after { content: ""; position: absolute; top: -1px; right: 1px; width: 9px; height: 9px; border: solid var(--line); border-width: 2px 2px 0 0; translate: 0 -50%; rotate: 45deg }
  .way-back { grid-column: 1 / -1; display: block; min-height: 0; margin: .5rem 0 0; padding: 0; border: 0 }
  .way-back span { position: static; padding: 0 }
}
