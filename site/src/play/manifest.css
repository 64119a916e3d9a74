.manifest { min-height: 7rem; margin: 0; padding: 0; border-radius: 12px; background: var(--cream); }
.manifest :global(:is(th, td)) { background: var(--row-background, var(--cream)); }
.manifest :global(tr) { --row-background: var(--cream); }
.manifest :global(td) { height: auto; padding-block: 2px; line-height: 1.2; }
.manifest :global(tbody tr:hover) { --row-background: #f8eed6; }
.manifest :global(tbody tr:has([aria-current="true"])) { --row-background: #fbe3a4; }

.parcel { display: flex; align-items: center; justify-content: end; gap: 8px; width: 100%; padding: 0; }
.parcel :global(svg) { width: 34px; height: 34px; }
.number, .layers { color: var(--muted-foreground); }
.layers { display: block; font-size: 0.75rem; }

.fate { display: flex; align-items: center; gap: 4px; font-weight: 600; }
.delivered { color: var(--success); }
.returned { color: var(--destructive); }
