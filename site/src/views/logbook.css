ol { margin: 0.4rem -0.4rem 0; padding: 0; list-style: none; font-size: 0.85rem }

li {
  display: grid;
  grid-template-columns: 1.5rem 1fr 4rem 5.5rem;
  align-items: center;
  margin: 0;
  padding: 0.15rem 0.4rem;
  border-radius: 0.4rem;
}

li > :first-child { display: flex }
b { font-weight: 600; text-transform: capitalize }

.here { background: color-mix(in srgb, var(--gold) 28%, transparent) }
.stamp { color: var(--teal) }
.height, .way { text-align: right; font-variant-numeric: tabular-nums }
.height { color: var(--muted-foreground) }
