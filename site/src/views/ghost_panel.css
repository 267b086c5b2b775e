section {
  display: grid;
  grid-template-columns: minmax(0, 1fr);
  gap: 0.45rem;
  padding-bottom: 0.75rem;
  border-bottom: 1px solid var(--line);
}

h2 { margin: 0; font-size: 1.15rem; text-shadow: 0 0 0.7em var(--cyan) }
p { min-height: 2lh; margin: 0; color: var(--muted-foreground); font-size: 0.8rem }

dl {
  display: grid;
  grid-template-columns: repeat(4, 1fr);
  gap: 0;
  margin: 0;
  font-variant-numeric: tabular-nums;
}

dl div { display: block }
dt { color: inherit; font-size: 0.7rem }
dd { margin: 0; font-size: 0.82rem; font-weight: 700 }

.tools, label { display: flex; align-items: center; gap: 0.6rem }
label, input { flex: 1; min-width: 0 }

@variant sideways-phone {
  h2 { font-size: 1rem }
  dd, label { font-size: 0.72rem }
}
