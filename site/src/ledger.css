.key { margin: 0 0 0.5rem; color: var(--faded-ink); font-size: 1rem }
.ledger { --background: var(--paper); --card: var(--paper); --border: #d5bf94 }

/* It wraps, so that the table is no wider for it. */
.challenge { display: block; contain: inline-size; color: var(--faded-ink); font-size: 0.85rem; line-height: 1.2; white-space: normal }

.testimony { line-height: 1.2; white-space: nowrap }
.testimony small { display: block; color: var(--faded-ink); font-size: 0.85rem; font-style: italic }
.testimony .honest { color: var(--good) }
.testimony .caught { color: var(--bad); font-weight: bold }
.testimony .unseen { color: #6b3c8c; font-weight: bold }

@media (max-width: 640px) {
  .testimony small { display: inline }
}
