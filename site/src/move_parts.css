.steps { display: grid; gap: .25rem; padding: 0; list-style: none }
li { position: relative; display: flex; flex-wrap: wrap; align-items: center; gap: .35rem .75rem; min-height: 3rem; margin: 0; padding: .5rem .75rem .5rem 3.1rem; border-radius: var(--radius) }
li > .person { min-width: min(11rem, 25vw) }
li[aria-current] { background: var(--muted) }

/* This line joins each number to the next. */
li:not(:last-child)::before { content: ""; position: absolute; z-index: 1; inset: 2.4rem auto -.85rem calc(1.5rem - 1px); border-left: 2px solid var(--border) }

.step-number { position: absolute; inset: .6rem auto auto .6rem; display: grid; place-items: center; width: 1.8rem; height: 1.8rem; border: 1.5px solid var(--input); border-radius: 50%; font-weight: 600 }
[aria-current] .step-number { border: 0; background: var(--primary); color: var(--primary-foreground) }
.done .step-number { border-color: var(--success-mark); background: var(--success-soft); color: var(--success) }

@media print {
  button { display: none }
}
