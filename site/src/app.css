main {
  display: grid;
  grid-template: minmax(0, 1fr) / minmax(0, 1fr) clamp(20rem, 27vw, 26rem);
  height: 100dvh;
  min-height: 36rem;
}

.scene { display: flex; flex-direction: column; background: var(--night) }

@media (max-width: 990px) {
  main { grid-template: auto 1fr / minmax(0, 1fr); height: auto; min-height: 100dvh }
}
