@import "stet/look";

/* The build works out the page's colors from this one. `stet doc PAGE-PARTS.look` has the other settings, and the classes. */
@palette { color: #1f5f8b; gray: warm }

.columns { align-items: start }
.columns:has(> .wide) { --column-width: 21rem }
.alert, .quote-form { max-width: none }
.list > li { align-items: center; column-gap: 0.75rem }
.list small { white-space: normal }
h1 { overflow-wrap: anywhere }

.field { display: grid; gap: 0.25rem; align-content: start }
.field-row { display: grid; grid-template-columns: repeat(auto-fit, minmax(9rem, 1fr)); gap: 1rem }
.subline { display: block; font-weight: 400 }
.settings { max-width: 36rem }

.sign-in { width: 100%; max-width: 24rem; margin-inline: auto }
main > .sign-in { margin-top: 8vh }
.sign-in-mark { width: 2.5rem; height: 2.5rem; color: var(--primary-text) }
.signed-out { visibility: hidden }
.sign-in-again { width: 26rem; border: 0; background: none; box-shadow: none }
.sign-in-again[open] { display: grid; gap: 1rem }
.sign-in-again > .row { order: -1 }
.sign-in-again::backdrop { background: var(--background) }

.note { white-space: pre-line; overflow-wrap: anywhere }
.history .note { margin-block: 0.25rem; padding-inline-start: 0.75rem; border-inline-start: 2px solid var(--border) }
.facts { display: grid; grid-template-columns: 1fr; gap: 0.75rem }
.facts > div { display: grid; grid-template-columns: 6rem minmax(0, 1fr); align-items: baseline; gap: 0.5rem; overflow-wrap: anywhere }
.facts dt { color: var(--muted-foreground); font-weight: 400 }
.facts dd { margin: 0 }
.worth { color: var(--foreground); font-weight: 500; overflow-wrap: anywhere }
.day-count { min-width: 3.25rem; text-align: end }
.week-fit { --gap: 0.375rem }
