section { display: grid; gap: 0.5rem; margin-block: 0.75rem; text-align: center }
p { margin: 0; color: var(--cyan); font-weight: 700 }
.complete { color: #ffd840; font-size: 1.25em; text-shadow: 0 0 0.6em #ff9a52 }

dl {
  display: flex;
  flex-wrap: wrap;
  justify-content: center;
  gap: 0.2rem 1.4em;
  margin: 0;
  font-variant-numeric: tabular-nums;
}

.figure { display: block }
dt { color: var(--muted-foreground); font-size: 0.85em }
dd { margin: 0; font-weight: 700 }

@variant short-dialog {
  section { gap: 0.15rem; margin-block: 0.25rem; font-size: 0.78rem }
}
