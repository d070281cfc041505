.outlook { display: grid; grid-template-columns: minmax(0, 1fr); align-items: start; gap: 1rem; margin-top: 1.5rem }
@media (width >= 68rem) { .outlook { grid-template-columns: minmax(0, 1fr) 19rem } }

.week-row {
  display: grid;
  grid-template: "name drawing verdict" auto "figures drawing verdict" auto "worth worth worth" auto / 10.5rem 1fr 9.5rem;
  align-items: center;
  gap: 0 0.75rem;
  padding-block: 0.375rem;
  border-top: 1px solid var(--border);
  color: inherit;
  text-decoration: none;
}

.week-row:hover { background: var(--muted) }
.figures { grid-area: figures }
.week-row .worth { grid-area: worth }
.drawing { grid-area: drawing }
.verdict { grid-area: verdict; display: flex; flex-wrap: wrap; justify-content: end; gap: 0.25rem }

@media (width < 44rem) {
  .week-row { grid-template: "name verdict" "figures verdict" "worth worth" "drawing drawing" / 1fr auto; padding-block: 0.5rem }
  .drawing { margin-top: 0.25rem }
}
