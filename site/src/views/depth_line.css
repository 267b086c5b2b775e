p {
  display: flex;
  flex-flow: var(--depth-flow, row) wrap;
  justify-content: space-between;
  margin: 0;
  color: var(--muted-foreground);
  white-space: nowrap;
}

b { color: white; font-size: var(--depth-size, 1em); text-shadow: 0 0 0.6em var(--cyan) }
