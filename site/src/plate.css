.plate {
  flex: 1;
  padding: 0.35rem 0.5rem;
  border-top: 4px solid var(--cloth);
  border-radius: 4px 4px 10px 10px;
  background: #1d120ce0;
  transition: box-shadow 0.3s;
}

.plate.leading { box-shadow: 0 0 0 2px var(--cheese), 0 0 22px #f6c44555 }
.leading .votes { color: var(--cheese) }

header { display: flex; justify-content: space-between; align-items: center }
h2 { margin: 0; font-size: 1.1rem; letter-spacing: 0 }
.held { display: flex; align-items: center; gap: 0.25em; color: var(--cheese); font-size: 1.25rem; font-weight: bold }

.marks { display: flex; flex-wrap: wrap; justify-content: space-between; gap: 0 0.2rem; margin: -0.25rem 0 0.2rem; font-size: 0.85rem }
.marks p { margin: 0; font-style: italic; line-height: 1.2 }
.miser { color: #ff9d88 }
.repute { color: #b9a381 }
.repute.trusted { color: #9fdba9 }
.repute.tarnished { color: #ff9d88 }

dl { display: block; margin: 0 }
dl > div { display: flex; align-items: center; gap: 0 3px; border-top: 1px solid #fff2 }
dt { margin-right: auto; color: #d3bd9b; font-size: 0.85rem; font-weight: normal }
dd { margin: 0 }
.figure { min-width: 1em; font-size: 1.1rem; font-weight: bold; line-height: 1.45; text-align: right }
.tokens { display: flex; flex-wrap: wrap; gap: 2px }

.token {
  border-radius: 3px;
  padding: 0 3px;
  background: var(--cloth);
  color: white;
  font: bold 0.68rem/1.05rem Arial, sans-serif;
  text-align: center;
  animation: land 0.35s ease-out;
}

.token.ballot { width: 1.05rem; padding: 0; border-radius: 50% }
.token.shouted { background: var(--cheese); color: var(--ink); box-shadow: 0 0 0 1px var(--cloth), 0 0 7px var(--cheese) }

@keyframes land { from { translate: 0 -30px; scale: 2.2; opacity: 0 } }

@media (min-width: 701px) and (max-width: 1200px) {
  .plate { padding-inline: 0.3rem }
  h2, .held, .figure { font-size: 1rem }
  .tokens { gap: 1px }
  .token { padding: 0 1px; font-size: 0.6rem; line-height: 0.85rem }
  .token.ballot { width: 0.85rem }
}

/* On a narrow plate, the miser's mark and the tokens get lines of their own. */
@media (max-width: 700px) {
  .plate { padding: 0.2rem 0.25rem }
  header { flex-direction: column }
  h2, .figure { font-size: 0.95rem; line-height: 1.2 }
  .held { font-size: 1.05rem; line-height: 1.4 }
  dt, .marks { font-size: 0.75rem }
  .marks { display: block; min-height: 2.4em; text-align: center }
  dl > div { flex-wrap: wrap }
  .tokens { order: 1; gap: 1px; width: 100%; min-height: 0.95rem; align-items: start }
  .token { padding: 0 1px; font-size: 0.6rem; line-height: 0.85rem }
  .token.ballot { width: 0.76rem }
}
