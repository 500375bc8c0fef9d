.surface { touch-action: none; user-select: none; -webkit-tap-highlight-color: transparent; border-radius: 1rem; }
.surface:focus:not(:focus-visible) { outline: none; }
.aimed { cursor: pointer; }

.cursor { fill: #ffe9a633; stroke: #fff3c9; stroke-width: 1.5; }
.cursor.scraper { fill: #0006; stroke: white; stroke-dasharray: 3 3; }
.mallet { pointer-events: none; }
.mallet rect { fill: #8a5f3a; }
.mallet circle { fill: #e8dcc6; stroke: #0007; }

.caption {
  position: absolute;
  inset: auto 0 1%;
  width: fit-content;
  margin: 0 auto;
  padding: 0.1rem 0.7rem;
  border-radius: 1rem;
  font-size: 0.85rem;
  font-variant-numeric: tabular-nums;
  background: #0e0c0bd9;
  pointer-events: none;
}
.caption:empty { padding: 0; }
