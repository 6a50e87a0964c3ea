section { display: flex; flex: 1 1 0; flex-direction: column; gap: 0.3rem; min-height: 11rem }
.rows { flex: 1 1 0; min-height: 0; font-size: 0.85rem }

/* A deep row scrolls sideways, so that its load isn't cut off. */
.rows { overflow-x: auto }
.rows :global([role="treeitem"]) { min-width: max-content }
.rows :global([role="treeitem"] span) { flex-shrink: 0; max-width: none }
