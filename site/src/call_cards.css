.call { display: grid; gap: 0.75rem; border-inline-start: 4px solid var(--primary); overflow-wrap: anywhere }
.call.warn { border-inline-start-color: var(--destructive) }
.call.done { border-inline-start-color: var(--border); background: var(--muted) }
.heading { display: flex; justify-content: space-between; gap: 1rem }
h3 { font-size: 1rem }
.advice { font-weight: 600 }
.heading a { color: inherit; text-decoration: none }
.heading a:hover { text-decoration: underline }
.terms { flex: none; text-align: end }
.contact { --gap: 0.25rem 1.25rem }
.contact > :global(*) { display: inline-flex; align-items: center; gap: 0.375rem }
