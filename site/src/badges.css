.badge-key { font-size: 0.8125rem; row-gap: 0.25rem }
