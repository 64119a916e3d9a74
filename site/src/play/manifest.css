.manifest { min-height: 7rem; margin: 0; padding: 0; border-radius: 12px; background: var(--cream); }
.manifest :global(:is(th, td)) { background: var(--row-background, var(--cream)); }
.manifest :global(:is(th, td):not(:last-child)) { width: 1%; }
.manifest :global(tr) { --row-background: var(--cream); }
.manifest :global(td) { height: auto; padding-block: 2px; line-height: 1.2; }
.manifest :global(tbody tr:hover) { --row-background: #f8eed6; }
.manifest :global(tbody tr:has([aria-current="true"])) { --row-background: #fbe3a4; }

.parcel { display: flex; align-items: center; gap: 8px; width: 100%; padding: 0 0 0 6px; }
.parcel :global(svg) { flex: none; width: 34px; height: 34px; }
.number { flex: none; width: 2.5ch; text-align: end; }
.number, .layers { color: var(--muted-foreground); }
.layers { display: block; font-size: 0.75rem; white-space: normal; }

/* The chute's number looks as it does on the floor. */
.route { display: inline-block; font-weight: 600; }
.route::first-letter { padding: 1px 5px; border-radius: 4px; background: #8a6238; color: var(--cream); }

.fate { display: flex; align-items: center; gap: 4px; font-weight: 600; }
.delivered { color: var(--success); }
.returned { color: var(--destructive); }
