.toolbox { display: flex; flex-wrap: wrap; justify-content: center; gap: 6px 14px; }
.tools { display: flex; justify-content: center; gap: 4px; }

.drawer p { margin: 3px 0 0; font-size: 0.8rem; font-weight: 600; text-align: center; }
.drawer span { color: var(--muted-foreground); font-weight: 400; }

.tool {
  display: grid;
  place-items: center;
  width: 48px;
  height: 48px;
  padding: 2px;
  border-radius: 10px;
  background: #56648a;
  color: var(--cream);
  font-size: 1.4rem;
  transition: background 0.1s, translate 0.1s;
}

.tool:hover { background: #6877a0; }
.tool[aria-pressed="true"] {
  background: #dcc9a6;
  box-shadow: 0 0 0 2px var(--background), 0 0 0 4px var(--primary);
  color: var(--ink);
  translate: 0 -2px;
}

/* The designer has more tools, so its row runs out of room sooner. */
@media (max-width: 88rem) {
  .crowded .tool { width: 40px; height: 40px; }
}

@media (max-width: 72rem) {
  .toolbox { column-gap: 10px; }
  .tool { width: 40px; height: 40px; }
}

/* This keeps the fullest floor's tools to one row on a small laptop. */
@media (58rem < width <= 66rem) {
  .toolbox:not(.crowded) .tool { width: 38px; height: 38px; }
}
