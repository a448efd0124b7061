.rulebook { columns: 18rem; column-gap: 2rem }
.rule { padding-bottom: 0.9rem; break-inside: avoid }
h3 { margin: 0; color: var(--bad); font-size: 1.1rem; letter-spacing: 0 }
p { margin: 0.15rem 0 0; font-size: 1rem; line-height: 1.35 }
svg { display: block; width: 16rem; max-width: 100%; margin-top: 0.4rem }
