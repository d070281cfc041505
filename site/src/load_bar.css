.load-bar { position: relative; display: flex; align-items: center; height: 2rem }

.tray { background: var(--accent); border-inline-end: 2px solid var(--foreground) }
.load-bar > .tray { position: absolute; inset-block: 0; border-radius: 4px 0 0 4px }

.stroke {
  position: relative;
  container-type: inline-size;
  height: 1.375rem;
  font-size: 0.75rem;
  font-weight: 600;
  line-height: 1.375rem;
  text-align: center;
}

/* A number that doesn't fit its stroke is left out. The figures beside the bar still have it. */
@container (width < 0.6rem) { .stroke > span { display: none } }

.tray, .booked, .quoted, .excess { print-color-adjust: exact }
.booked { background: light-dark(#1f5f8b, #3577a8); color: white }
.quoted { background: repeating-linear-gradient(135deg, #f3bd52 0 5px, #f8d488 5px 10px); color: #452f00 }
.excess { background: repeating-linear-gradient(135deg, #b92f24 0 5px, #cb453a 5px 10px); color: white }

.legend { display: flex; flex-wrap: wrap; gap: 0.25rem 1rem; margin: 0; padding: 0; font-size: 0.8125rem }
.legend li { display: flex; align-items: center; gap: 0.375rem; margin: 0; color: var(--muted-foreground) }
.swatch { width: 1rem; height: 0.75rem }
