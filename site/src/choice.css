.choice {
  position: relative;
  display: block;
  width: auto;
  min-height: 0;
  padding: 0;
  border: 1px solid #b99f73;
  border-radius: 8px;
  background: #fffaf0b0;
  font-size: 1rem;
  font-weight: normal;
  cursor: pointer;
}

.choice:hover { background: white }
.choice:has(:checked) { border-color: var(--ink); background: #ffe9a6; box-shadow: 0 0 0 1px var(--ink) }
.choice:has(:focus-visible) { outline: 2px solid var(--bad); outline-offset: 2px }
.choice input { position: absolute; inset: 0; width: 100%; height: 100%; margin: 0; opacity: 0; cursor: pointer }

/* Forced colors would take the chosen tile's mark away, so it has the system's own for a selection. */
@media (forced-colors: active) {
  .choice:has(:checked) {
    forced-color-adjust: none;
    border-color: CanvasText;
    outline-color: CanvasText;
    background: Highlight;
    box-shadow: 0 0 0 1px CanvasText;
  }

  .choice:has(:checked) :global(*) { color: HighlightText }
}
