.receipt {
  padding: 10px 14px 16px;
  border-radius: 12px 12px 0 0;
  background: var(--cream);
  font-variant-numeric: tabular-nums;

  /* The bottom edge is torn from a roll. */
  mask: conic-gradient(from -45deg at bottom, #0000, #000 1deg 89deg, #0000 90deg) 50% / 14px 100%;
}

dl { display: block; margin: 0; }
dl > div { display: flex; align-items: baseline; justify-content: space-between; gap: 10px; }
dt { display: flex; align-items: baseline; color: inherit; }
dt b { flex: none; width: 4.6rem; font-weight: 600; }
dt small { color: var(--muted-foreground); font-size: 0.78rem; line-height: 1.25; }
dd { margin: 0; }

.total { margin-top: 5px; padding-top: 4px; border-top: 1.5px dashed #b79b6e; }
.total > * { font-size: 1.15rem; font-weight: 700; }
