h2 { outline: none }
.help { display: grid; gap: 1rem }
p { margin: 0; color: var(--muted-foreground) }

@media (hover: none) {
  .help :global(.shortcuts) { display: none }
}
