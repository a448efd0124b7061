.panel {
  display: flex;
  flex-direction: column;
  gap: 0.8rem;
  padding: 1.1rem 1.25rem;
  overflow-y: auto;
  outline: none;
  color: var(--ink);
  background: radial-gradient(ellipse at 50% 30%, var(--paper) 55%, #e8d3a8);
  box-shadow: -6px 0 24px #0007;
}

.prompt ol { display: grid; gap: 0.6rem; margin: 0; padding-left: 1.3rem }
.prompt li::marker { color: var(--bad); font-weight: bold }

.agenda { display: grid; grid-template-columns: repeat(4, 1fr); gap: 4px; margin: 0; padding: 0; list-style: none }

.agenda li {
  margin: 0;
  border-bottom: 3px solid #d5bf94;
  color: var(--faded-ink);
  font-size: 0.75rem;
  letter-spacing: 0.1em;
  text-align: center;
  text-transform: uppercase;
}

.agenda .done { border-color: var(--faded-ink) }
.agenda [aria-current="true"] { border-color: var(--bad); color: var(--bad); font-weight: bold }

@media (max-width: 990px) {
  .panel { gap: 0.5rem; padding: 0.6rem max(0.8rem, 50vw - 18rem); overflow: visible }
}
