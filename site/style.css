@import "stet/look";

/* The blue of a floor plan leaves green, amber and red free to say how a request stands. */
@palette { color: #2f5bd3; gray: cool }

.sign-in { width: 100%; max-width: 24rem; margin: 8vh auto 0 }
.emblem { width: 2.5rem; height: 2.5rem; color: var(--primary-text) }
.signed-out { visibility: hidden }
.sign-in-again { width: 26rem; border: 0; background: none; box-shadow: none }
.sign-in-again[open] { display: grid; gap: 1rem }
.sign-in-again > .row { order: -1 }
.sign-in-again > .sign-in { margin-top: 0 }
.sign-in-again::backdrop { background: var(--background) }

.search { width: min(18rem, 100%) }
.card.stack > *, .drawer .stack > * { margin-block: 0 }
.card > p { max-width: none }
input[role=combobox] { width: 100% }
.short-form { max-width: 28rem }
.account { max-width: 100% }
.account .wide-only { overflow: hidden; text-overflow: ellipsis; white-space: nowrap }
.person { display: inline-flex; align-items: center; gap: .5rem; font-weight: 500 }
.person small { display: block; font-weight: 400 }
.asker { min-width: 13rem }

.drawer { width: min(28rem, 100vw) }
.drawer[open] { display: flex; flex-direction: column; gap: 1.25rem }
.drawer > * { margin-block: 0 }
.drawer > header { flex-wrap: nowrap; align-items: start }
.drawer > section { padding-top: 1.25rem; border-top: 1px solid var(--border) }

.pair { display: grid; grid-template-columns: 1fr 1fr; gap: .75rem }
.inline-form { display: grid; grid-template-columns: 1fr auto; align-items: end; gap: .5rem }
.inline-form > button { align-self: end }
.inline-form > .form-error, .inline-form > .field-error { grid-column: 1 / -1; order: 1 }

.route { display: inline-flex; align-items: center; gap: .35em; color: var(--muted-foreground); white-space: nowrap }
.route.large { font-size: 1.5rem }
.desk-tag { min-width: 3.4em; text-align: center; padding: .05em .45em; border: 1px solid var(--border); border-radius: .35em; background: var(--muted); color: var(--foreground); font-weight: 600; font-variant-numeric: tabular-nums }
.desk-tag.target { border-color: transparent; background: var(--selected); color: var(--primary-text) }
.note { padding-inline-start: .75rem; border-inline-start: 3px solid var(--border); white-space: pre-line; overflow-wrap: anywhere }
.note small { display: block; color: var(--muted-foreground) }

.how { display: grid; grid-template-columns: repeat(auto-fit, minmax(13rem, 1fr)); gap: 1.25rem; padding: 0; list-style: none; counter-reset: how }
.how li { position: relative; margin: 0; padding-inline-start: 2.5rem; color: var(--muted-foreground); counter-increment: how }
.how li::before { content: counter(how); position: absolute; inset-inline-start: 0; display: grid; place-items: center; width: 1.8rem; height: 1.8rem; border-radius: 50%; background: var(--selected); color: var(--primary-text); font-weight: 600 }
.how b { display: block; color: var(--foreground) }

td.reason { white-space: pre-line; overflow-wrap: anywhere }
.pasted { min-height: 16rem; max-height: 60vh; font-family: ui-monospace, monospace }
.pasted.short { max-height: 16rem }
.alert:has(> ul) { display: block }
.mistakes, .staying { margin-top: .5rem; max-height: 40vh; overflow-y: auto; overflow-wrap: anywhere }
.roomy { width: min(38rem, 100%) }
.steps-done { display: inline-flex; align-items: center; gap: .6rem; white-space: nowrap }
.steps-done progress { width: 5rem }

@media (width < 40rem) {
  .search { width: 100% }
}

@media print {
  main > header button { display: none }
}
