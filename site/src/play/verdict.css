.verdict {
  display: flex;
  align-items: center;
  gap: 12px;
  padding: 6px 8px 6px 14px;
  border-radius: 12px;
  font-size: 1.05rem;
}

.won { background: #17583a; }
.lost { background: #71272b; }
p { flex: 1; margin: 0; line-height: 1.25; }

.stars { height: 2rem; }
.stars :global(.earned) { animation: pop 0.5s backwards; }
.stars :global(g:nth-child(2) .earned) { animation-delay: 0.2s; }
.stars :global(g:nth-child(3) .earned) { animation-delay: 0.4s; }

@media (max-width: 36rem) {
  .verdict { gap: 8px; padding-left: 10px; font-size: 0.9rem; }
  .stars { height: 1.2rem; }
}
