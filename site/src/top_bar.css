header {
  display: flex;
  flex-wrap: wrap;
  justify-content: space-between;
  align-items: center;
  gap: 0 1rem;
  padding: 0.4rem 0.5rem 0.4rem 1rem;
  color: var(--paper);
}

h1 { margin: 0; color: var(--cheese); font-size: 1.6rem; font-style: italic; letter-spacing: 0 }
.progress, .tools, .candles { display: flex; align-items: center }
.night { margin: 0 0.8rem 0 0; font-size: 1.15rem; white-space: nowrap }
.tools button { padding-inline: 0.6rem; font-size: 1rem }

.candles svg { width: 1rem; overflow: visible }

.flame {
  fill: #ffc94d;
  filter: drop-shadow(0 0 4px #ff9d2e);
  transform-origin: 10px 17px;
  animation: flicker 0.7s ease-in-out infinite alternate;
}

@keyframes flicker { from { rotate: -5deg } to { rotate: 5deg; scale: 0.92 1.08 } }

@media (max-width: 700px) {
  header { display: grid; grid-template-columns: 1fr auto; gap: 0; padding: 0.3rem 0.2rem 0.3rem 0.7rem }
  h1 { font-size: 1.15rem }
  .night { font-size: 0.95rem }
  .candles svg { width: 0.7rem }
  .tools { grid-area: 1 / 2 / 3 }
  .tools span { display: none }
}
