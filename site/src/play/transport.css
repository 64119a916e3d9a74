.transport {
  display: flex;
  align-items: center;
  gap: 6px;
  padding: 6px;
  border-radius: 14px;
  background: var(--popover);
}

.primary { flex: none; width: 10rem; height: 2.5rem; font-size: 1rem; font-weight: 700; }
input { flex: 1; min-width: 0; }
.speed { font-variant-numeric: tabular-nums; }

@media (max-width: 36rem) {
  .transport { gap: 0; }
  .primary { width: 8.6rem; padding: 0; font-size: 0.95rem; }
}
