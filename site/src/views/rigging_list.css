section { display: flex; flex: 1 1 0; flex-direction: column; gap: 0.3rem; min-height: 11rem }
.rows { flex: 1 1 0; min-height: 0; font-size: 0.85rem }

/* This leaves room to stay scrolled where a row was pressed, though folding it shortens the list. */
.rows { position: relative }
.rows::after { content: ""; position: absolute; inset: 0; translate: var(--pinned-x) var(--pinned-y); pointer-events: none }

/* A deep row scrolls sideways, so that its load isn't cut off. */
.rows { overflow-x: auto }
.rows :global([role="treeitem"]) { min-width: max-content; border-radius: 0.25rem }
.rows :global([role="treeitem"] span) { flex-shrink: 0; max-width: none }

/* The focus ring goes round the highlighted row, and not the whole list. */
.rows:focus-visible { outline: none }
.rows:focus-visible :global(.is-current) { outline: 2px solid var(--ring); outline-offset: -2px }
.rows :global([role="treeitem"]:hover) { background: var(--secondary) }
.rows :global([role="treeitem"][aria-selected="true"]) { background: var(--selected) }
.rows :global(:is(.tree-arrow, .tree-detail)) { color: var(--muted-foreground) }
