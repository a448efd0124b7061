.burrow {
  position: relative;
  display: grid;
  grid-template-columns: repeat(5, minmax(0, 15rem));
  justify-content: center;
  gap: 0.5rem;
  padding: 1.4rem 0.75rem 0.75rem;
  color: var(--paper);
  background:
    repeating-linear-gradient(90deg, #5d4029 0 138px, #24160e 138px 141px) top / 100% 11px no-repeat,
    linear-gradient(#0008, transparent 50px),
    radial-gradient(ellipse 60% 55% at 50% 48%, #8a5527, #4a2c19 65%, #2a1a12);
}

.seat { display: flex; flex-direction: column; justify-content: end }
.likeness { position: relative; height: clamp(92px, 19vh, 220px); transition: filter 0.3s }
.speaking .likeness { filter: drop-shadow(0 0 14px #ffd77ab0) }

.plate {
  padding: 0.35rem 0.5rem;
  border-top: 4px solid var(--cloth);
  border-radius: 4px 4px 10px 10px;
  background: #1d120ce0;
  transition: box-shadow 0.3s;
}

.plate.leading { box-shadow: 0 0 0 2px var(--cheese), 0 0 22px #f6c44555 }
.leading .votes { color: var(--cheese) }

header { display: flex; justify-content: space-between; align-items: center }
h2 { margin: 0; font-size: 1.1rem; letter-spacing: 0 }
.held { display: flex; align-items: center; gap: 0.25em; color: var(--cheese); font-size: 1.25rem; font-weight: bold }

dl { display: block; margin: 0 }
dl > div { display: flex; align-items: center; gap: 0 3px; border-top: 1px solid #fff2 }
dt { margin-right: auto; color: #d3bd9b; font-size: 0.85rem; font-weight: normal }
dd { margin: 0 }
.figure { min-width: 1em; font-size: 1.1rem; font-weight: bold; line-height: 1.45; text-align: right }
.tokens { display: flex; gap: 2px }

.token {
  border-radius: 3px;
  padding: 0 3px;
  background: var(--cloth);
  color: white;
  font: bold 11px/17px Arial, sans-serif;
  text-align: center;
  animation: land 0.35s ease-out;
}

.token.ballot { width: 17px; padding: 0; border-radius: 50% }

@keyframes land { from { translate: 0 -30px; scale: 2.2; opacity: 0 } }
