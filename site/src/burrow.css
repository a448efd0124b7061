.burrow {
  position: relative;
  display: grid;
  grid-template-columns: repeat(5, minmax(0, 15rem));
  justify-content: center;
  gap: 0.5rem;
  padding: 1rem 0.75rem 0.75rem;
  color: var(--paper);
  background:
    repeating-linear-gradient(90deg, #5d4029 0 138px, #24160e 138px 141px) top / 100% 11px no-repeat,
    linear-gradient(#0008, transparent 50px),
    radial-gradient(ellipse 60% 55% at 50% 48%, #8a5527, #4a2c19 65%, #2a1a12);
}

.seat { display: flex; flex-direction: column }
.likeness { position: relative; height: clamp(92px, 19vh, 220px); transition: filter 0.3s }
.speaking .likeness { filter: drop-shadow(0 0 14px #ffd77ab0) }

.air { display: flex; justify-content: center; align-items: end; height: 3.9rem; margin-bottom: 0.6rem }

.speech {
  position: relative;
  margin: 0;
  padding: 0.35rem 0.6rem;
  border-radius: 12px;
  background: var(--paper);
  color: var(--ink);
  font-size: 0.92rem;
  line-height: 1.15;
  text-align: center;
  text-wrap: balance;
  transform-origin: bottom;
  animation: pop 0.25s ease-out;
}

.speech::after {
  content: "";
  position: absolute;
  top: calc(100% - 1px);
  left: calc(50% - 7px);
  border: 7px solid transparent;
  border-top-color: var(--paper);
}

.exposure {
  position: absolute;
  bottom: 0.6rem;
  left: 50%;
  width: min(4.8rem, 62%, 10vh);
  translate: -50% 0;
  animation: pop 0.3s 0.9s ease-out backwards;
}

/* Cards that are called have no die to wait for. */
.exposure.called { animation-delay: 0s }

.stamp {
  position: absolute;
  bottom: -0.3rem;
  left: 50%;
  padding: 0 0.45rem;
  border-radius: 3px;
  background: var(--good);
  color: white;
  font-size: 0.85rem;
  font-weight: bold;
  line-height: 1.3;
  translate: -50% 0;
  rotate: -6deg;
}

.stamp.lied { background: var(--bad) }

@keyframes pop { from { scale: 0.4; opacity: 0 } 70% { scale: 1.06 } }

/* Where there's room for speech bubbles, the commentary is only for screen readers. */
@media (min-width: 701px) {
  .commentary { position: absolute; clip-path: inset(50%) }
}

@media (max-width: 700px) {
  .burrow { gap: 0 3px; padding: 0.8rem 4px 0.4rem }
  .air { display: none }
  .likeness { height: 21vw }
  .exposure { width: min(4.8rem, 80%) }
  .stamp { bottom: -0.45rem; font-size: 0.75rem }

  .commentary {
    grid-column: 1 / -1;
    align-content: center;
    min-height: 2.4rem;
    margin: 0;
    font-size: 1rem;
    font-style: italic;
    line-height: 1.15;
    text-align: center;
  }
}
