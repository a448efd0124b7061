.hand {
  display: grid;
  grid-template-columns: clamp(5rem, 15vh, 8rem) 1fr;
  align-items: center;
  gap: 0.7rem;
  padding-bottom: 0.7rem;
  border-bottom: 1px solid #b99f73;
}

.hand p { margin: 0; font-size: 0.92rem; line-height: 1.25 }
.hand strong { display: block }
.waiting { padding: 1rem 0; color: var(--faded-ink); font-size: 1.2rem; font-style: italic; text-align: center }
.advice { min-height: 2.7em }
.check { font-size: 0.95rem }

.speeds { display: grid; grid-template-columns: repeat(5, 1fr); gap: 0.35rem; text-align: center }
.speeds b { display: block; padding-top: 0.4rem; font-size: 1.9rem; line-height: 1.1 }
.speeds small { display: block; padding-bottom: 0.4rem; color: var(--faded-ink); font-size: 0.85rem; font-style: italic }

.candidates { display: grid; gap: 0.3rem }
.candidate { display: grid; grid-template-columns: 1fr auto 3.4rem; align-items: baseline; gap: 0.3rem; padding: clamp(0.2rem, 5vh - 1.7rem, 0.9rem) 0.6rem }
.odds { color: var(--faded-ink); font-size: 0.85rem }
.tally { font-size: 0.9rem; text-align: right; white-space: nowrap }

.stake { display: flex; align-items: center; gap: 0.3rem }
.stake output { min-width: 3.2rem; font-size: 1.3rem; font-weight: bold; text-align: center }
.stake .decline { margin-left: auto }

.call { display: flex; align-items: center; gap: 0.6rem }
.call button { flex: 0 0 10.5rem; padding-inline: 0 }
.call .aside { margin: 0; line-height: 1.15 }

.shout label { align-items: center; min-height: 2.4rem; font-size: 1rem }
.shout .aside { margin: 0 }

@media (max-width: 990px) {
  .hand { grid-template-columns: 4.2rem 1fr; padding-bottom: 0.4rem }
  .candidate { padding-block: 0.4rem }
}
