section { display: flex; flex: 1 1 0; flex-direction: column; gap: 0.3rem; min-height: 11rem }
.rows { flex: 1 1 0; min-height: 0; font-size: 0.85rem }
