.cheese { display: inline-block; width: 1.05em; height: 0.9em; vertical-align: -0.08em }
.cards { display: block; width: 100%; filter: drop-shadow(0 2px 2px #0004) }
.pace-1 { color: #6f5943 }
.pace-2 { color: #2c6b6b }
.pace-3 { color: #b4432f }

.name { white-space: nowrap }

.name::before {
  content: "";
  display: inline-block;
  width: 0.65em;
  height: 0.65em;
  margin-right: 0.4em;
  border-radius: 50%;
  background: var(--cloth);
}
