/* The height suits an arm whose sums take two lines. If it changed with the piece, choosing a row
   would move the Rigging list. */
section {
  display: flex;
  flex: none;
  flex-direction: column;
  height: calc(9.25rem + 3 * var(--control-height));
  padding: 0.75rem;
  border: 1px solid var(--border);
  border-radius: 0.75rem;
  background: var(--card);
}

h3 { margin: 0; font: 700 1.1rem/1.2 var(--font-heading) }

.sums {
  display: grid;
  grid-template-columns: 1fr auto 1fr;
  margin: 0.4rem 0 0;
  color: var(--primary-text);
  line-height: 1.2;
  text-align: center;
}

.sums.level { color: inherit }
b { font: 700 1.2rem/1.15 var(--font-heading) }
small { display: block; color: var(--muted-foreground); font-size: 0.72rem }

.actions { display: flex; gap: 0.4rem; margin-top: 0.4rem }
.actions.first { margin-top: auto; padding-top: 0.4rem }
.actions > :global(button) { flex: 1; min-width: 0 }
.place { margin-inline-start: auto; padding-inline-start: 1rem; color: var(--muted-foreground); font-size: 0.8rem }
