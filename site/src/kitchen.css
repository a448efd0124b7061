.kitchen { display: block; flex: 1 1 0; width: 100%; min-height: 0 }

.step ellipse { fill: #0003; stroke: #aab4e6; stroke-width: 1.5; stroke-dasharray: 4 4; transition: fill 0.3s 0.5s }
.step text { fill: #d5dbf7; font-size: 20px; font-weight: bold; text-anchor: middle; transition: fill 0.3s 0.5s }
.passed ellipse { fill: var(--cheese) }
.passed text { fill: var(--ink) }

.thrown { animation: tumble 0.45s ease-out }
.dice, .hunter { transition: translate 0.35s 0.55s ease-in }
.dice.raised { translate: 0 -110px }
.runner { transition: translate 0.5s 0.25s ease-in-out }

/* A runner who falls short ends up on its back. */
.sprite { transform-origin: 0 -24px; transition: transform 0.4s 0.75s }
.bowled .sprite { transform: rotate(-190deg) }

.fur { fill: var(--fur) }
.cloth { fill: var(--cloth) }
.limb { fill: none; stroke: #eba7a4; stroke-width: 4; stroke-linecap: round; stroke-linejoin: round }
.alarm { fill: #e0281a; opacity: 0.14; animation: alarm 1s 0.45s backwards }

@keyframes tumble { from { translate: -60px -110px; rotate: -300deg; opacity: 0 } 75% { translate: 0 6px } }
@keyframes alarm { from { opacity: 0 } 15% { opacity: 0.4 } }

@media (max-width: 990px) {
  .kitchen { flex: none; max-height: 40vh }
}
