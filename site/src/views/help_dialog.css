h2 { outline: none }
.help { display: grid; gap: 1rem }
p { margin: 0; color: var(--muted-foreground) }

.help :global(.shortcuts) {
  display: grid;
  grid-template-columns: repeat(auto-fit, minmax(9.5rem, 1fr));
  gap: 0 1.5rem;
  margin: 0;
}

@media (hover: none) {
  .help :global(.shortcuts) { display: none }
}
