.portrait { display: block; width: 100%; height: 100%; overflow: visible }
.fur { fill: var(--fur) }
.belly { fill: var(--belly) }
.cloth { fill: var(--cloth) }
.skin { fill: #eba7a4 }
.arms { fill: none; stroke: var(--fur); stroke-width: 10; stroke-linecap: round }
.line { fill: none; stroke: #3a2626; stroke-linecap: round }
.whiskers { stroke: #fff9; stroke-linecap: round }
.lens { fill: #fff3; stroke: #6b4513; stroke-width: 2 }
.dimples { stroke: #7d8797; stroke-width: 2.4; stroke-linecap: round; stroke-dasharray: 0 6 }
.sweat { fill: #8fdcff; stroke: #1e6c96; stroke-width: 1.5; animation: drip 1.3s ease-in-out infinite alternate }

/* The mice start at different points, so that they don't blink and sway together. */
.mouse-bramble { --start: -0.4s }
.mouse-pip { --start: -1.7s }
.mouse-you { --start: -2.5s }
.mouse-nettle { --start: -3.9s }
.mouse-sloe { --start: -4.8s }

.tail {
  fill: none;
  stroke: #eba7a4;
  stroke-width: 4;
  stroke-linecap: round;
  transform-origin: 104px 140px;
  animation: sway 2.6s var(--start) ease-in-out infinite alternate;
}

.head { transform-origin: 80px 92px; animation: sway 4.2s var(--start) ease-in-out infinite alternate }
.eyes { transform-origin: 80px 65px; animation: blink 5.5s var(--start) infinite }
.mood-glad .figure { animation: hop 0.35s var(--start) ease-out 22 alternate }
.mood-scared .figure { animation: tremble 0.09s 24 alternate }

@keyframes sway { from { rotate: -3deg } to { rotate: 3deg } }
@keyframes blink { 0%, 95%, 100% { scale: 1 1 } 97.5% { scale: 1 0.1 } }
@keyframes hop { to { translate: 0 -9px } }
@keyframes tremble { from { translate: -1.5px 0 } to { translate: 1.5px 0 } }
@keyframes drip { to { translate: 0 6px } }
