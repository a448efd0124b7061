.space { flex: 1 1 0; min-height: 0; overflow: hidden; container-type: size }

.podium {
  display: grid;
  grid: minmax(0, 1fr) / auto-flow minmax(0, 1fr);
  height: 100%;
  padding: 10cqh 12cqw 6cqh;
  border-radius: 50cqw 50cqw 12px 12px / 50cqh 50cqh 12px 12px;
  background: radial-gradient(circle at 50% 60%, #b5742f, #3b2416 75%);
  box-shadow: inset 0 4px 18px #0009;
}

.podium > :global(svg) { width: 100%; height: 100% }

@container (height < 6rem) {
  .podium { opacity: 0 }
}
