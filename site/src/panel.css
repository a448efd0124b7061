.panel {
  display: flex;
  flex-direction: column;
  gap: 0.8rem;
  padding: 1.1rem 1.25rem;
  overflow-y: auto;
  outline: none;
  color: var(--ink);
  background: radial-gradient(ellipse at 50% 30%, var(--paper) 55%, #e8d3a8);
  box-shadow: -6px 0 24px #0007;
}

.prompt ol { display: grid; gap: 0.6rem; margin: 0; padding-left: 1.3rem }
.prompt li::marker { color: var(--bad); font-weight: bold }
