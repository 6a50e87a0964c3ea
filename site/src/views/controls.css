footer {
  position: relative;
  display: flex;
  flex-wrap: wrap;
  align-items: center;
  gap: 0.5rem 1rem;
  width: min(58rem, 100% - 1.25rem);
  margin: 0 auto 0.625rem;
  padding: 0.6rem 0.75rem 0.6rem 1rem;
  border-radius: 1rem;
  background: var(--background);
  box-shadow: 0 4px 24px #22143040;
}

/* The room for three lines keeps the picture from jumping when the words change. */
p { flex: 1 1 17rem; display: grid; align-content: center; min-height: 3.5rem; margin: 0; line-height: 1.25 }
strong { font: 700 1.1rem/1.25 var(--font-heading) }
p span { color: var(--muted-foreground); font-size: 0.84rem }

.tools { display: flex }
.choice { display: grid; padding-block: 0.25rem; text-align: left }
.buttons { display: flex; flex-wrap: wrap; gap: 0.35rem }

.where { padding: 0.25rem 0.5rem }
.sandbags { display: grid; grid-template-columns: repeat(3, 1fr) }
.sandbags svg { width: 3.25rem; height: 3.25rem; margin: auto }

@media (width < 44rem) {
  footer { justify-content: center; gap: 0.25rem; padding: 0.4rem 0.75rem 0.75rem; text-align: center }
  p { flex-basis: 100% }
}
