.good { color: var(--good) }
.bad { color: var(--bad) }

/* The news waits for the last die to land. dawn_button.stet waits for this too. */
.dawn { animation: break 0.4s 0.5s backwards }

.revelation { display: grid; grid-template-columns: 6rem 1fr; align-items: center; gap: 0.7rem }
.revelation p { margin: 0; font-size: 0.95rem }
.revelation b { display: block }

.accounts { padding: 0; list-style: none }

.accounts li {
  display: grid;
  grid-template-columns: 5.2rem 1fr auto;
  align-items: baseline;
  gap: 0.4rem;
  margin: 0;
  padding: 0.25rem 0;
  border-top: 1px solid #d5bf94;
}

.accounts small { color: var(--faded-ink); font-size: 0.88rem; font-style: italic }
.accounts b { font-size: 1.15rem }

@keyframes break { from { opacity: 0 } }

@media (max-width: 990px) {
  .revelation { grid-template-columns: 4.2rem 1fr }
  .accounts li { padding: 0 }
}
