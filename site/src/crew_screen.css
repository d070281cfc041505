/* The width leaves room for Save, so that the table doesn't shift when that appears. */
.crew-days { display: flex; flex-flow: row wrap; align-items: center; gap: 0.5rem; width: 12rem }
.crew-days input { width: 4rem; text-align: end }
.drawing { min-width: 14rem }
