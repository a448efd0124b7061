.coat { fill: #c4702f }
.face { fill: #d9873e }
.stripe { fill: #964d1f }
.cream { fill: #efd9b4 }
.line { fill: none; stroke: #43220f; stroke-width: 3.2; stroke-linecap: round }
.tail { fill: none; stroke: #d9873e; stroke-width: 26; stroke-linecap: round }
.shade { stroke: #964d1f; stroke-width: 31 }
.rings { stroke: #964d1f; stroke-linecap: butt; stroke-dasharray: 0 24 9 0 }

.flank { transform-origin: 0 -20px }
.cat-asleep .flank { animation: breathe 2s ease-in-out infinite alternate }
.head { transition: transform 0.3s 0.3s }
.cat-belled .head { transform: translateY(-36px) rotate(5deg) }
.cat-pouncing .head { transform: translate(-10px, -48px) scale(1.3) rotate(-8deg) }
.ringing { animation: ring 0.25s ease-in-out 12 alternate }
.swipe { transform-origin: -92px -36px; animation: ring 0.2s ease-in 8 alternate }
.snore { fill: #cfd8ff; font-size: 26px; font-style: italic; animation: snore 3.6s linear infinite }

@keyframes breathe { to { scale: 1.01 1.05 } }
@keyframes ring { from { rotate: -22deg } to { rotate: 22deg } }
@keyframes snore { from { opacity: 0 } 25% { opacity: 1 } to { opacity: 0; translate: 45px -70px } }
