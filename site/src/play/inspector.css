.inspector {
  display: grid;
  grid-template-columns: 6.5rem 1fr;
  gap: 4px 12px;
  padding: 10px 12px 8px;
  border-radius: 12px;
  background: #2c385a;
}

.large { width: 6.5rem; height: 6.5rem; }
h2 { margin: 0; font-size: 1.02rem; }
p { margin: 0; line-height: 1.3; }

.stack-of-layers { display: flex; flex-wrap: wrap; gap: 2px; margin: 5px 0; padding: 0; list-style: none; }
.stack-of-layers li {
  margin: 0;
  padding: 0 4px;
  border-radius: 4px;
  background: var(--tag, var(--cream));
  color: var(--ink);
  font-size: 0.72rem;
  font-weight: 700;
}

.tag-red { --tag: #f4938c; }
.tag-green { --tag: #7fd39a; }
.tag-blue { --tag: #93b8fa; }
.tag-gold { --tag: #f6cb54; }

.frames { grid-column: 1 / -1; display: flex; gap: 3px; height: 28px; }
.frames button { flex: 0 1 28px; min-width: 0; min-height: 0; padding: 0; }
.frames :global(svg) { display: block; width: 100%; height: 100%; }
