@import "stet/look";

/* The blue of a floor plan leaves green, amber and red free to say how a request stands. */
@palette { color: #2f5bd3; gray: cool }

.sign-in { width: 100%; max-width: 24rem; margin: 8vh auto 0 }
.emblem { width: 2.5rem; height: 2.5rem; color: var(--primary-text) }
.signed-out { visibility: hidden }
.sign-in-again { width: 26rem; border: 0; background: none; box-shadow: none }
.sign-in-again[open] { display: grid; gap: 1rem }
.sign-in-again > .row { order: -1 }
.sign-in-again > .sign-in { margin-top: 0 }
.sign-in-again::backdrop { background: var(--background) }

.short-form { max-width: 28rem }
.account { max-width: 100% }
.account .wide-only { overflow: hidden; text-overflow: ellipsis; white-space: nowrap }
.person { display: inline-flex; align-items: center; gap: .5rem; font-weight: 500 }

.drawer { width: min(28rem, 100vw) }
.drawer[open] { display: flex; flex-direction: column; gap: 1.25rem }
.drawer > * { margin-block: 0 }
.drawer > header { flex-wrap: nowrap; align-items: start }
.drawer > section { padding-top: 1.25rem; border-top: 1px solid var(--border) }

.pair { display: grid; grid-template-columns: 1fr 1fr; gap: .75rem }
.inline-form { display: grid; grid-template-columns: 1fr auto; align-items: end; gap: .5rem }
.inline-form > .form-error, .inline-form > .field-error { grid-column: 1 / -1; order: 1 }
