.frame { container-type: size; display: grid; place-items: center; min-height: 0; }

/* The drawing has to fill the element exactly, since the pointer's square is worked out from that. */
#board {
  aspect-ratio: var(--width) / var(--height);
  overflow: hidden;
  width: min(100cqw, 100cqh * var(--width) / var(--height), 1.6px * var(--width));
  max-width: none;
  border-radius: 14px;
  cursor: crosshair;
  touch-action: none;
  user-select: none;
}

svg:not(.pointed, :focus-visible) .cursor { visibility: hidden; }
.cursor { pointer-events: none; }
.cursor > rect { fill: #fff2; stroke: var(--ink); stroke-width: 2.5; filter: drop-shadow(0 0 1px #fff); }
.cursor.refused > rect { fill: none; stroke: #8f9bb0; stroke-dasharray: 5 5; }
.ghost-piece { opacity: 0.6; }

/* The zoom's buttons are beside the caption, where they cover no square. */
.footer { display: grid; grid-template-columns: minmax(0, 1fr) auto; align-items: center; gap: 4px 8px; }
.footer :global(.zoomable-buttons) { position: static; }

.caption { min-height: 1lh; margin: 0; color: var(--muted-foreground); text-align: center; }

/* There's room for the longest caption, so that the floor doesn't move when the tool changes. */
@media (max-width: 84rem) {
  .caption { min-height: 2lh; }
}

@media (max-width: 58rem) {
  .frame { container-type: normal; }
  #board { width: min(100%, 85dvh * var(--width) / var(--height)); }
  .caption { font-size: 0.85rem; }
}

@media (max-width: 36rem) {
  .footer { grid-template-columns: minmax(0, 1fr); justify-items: center; }
  .footer :global(.zoomable-buttons) { order: -1; gap: 8px; }
  .footer :global(button) { width: 44px; height: 40px; }
}
