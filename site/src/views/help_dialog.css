h2 { outline: none }
.help { display: grid; gap: 1rem }
p { margin: 0; color: var(--muted-foreground) }

.help :global(.shortcuts) {
  display: grid;
  grid-template-columns: repeat(auto-fit, minmax(9.5rem, 1fr));
  gap: 0 1.5rem;
  margin: 0;
}

/* Carry on stays in view while the help scrolls behind it. */
footer {
  position: sticky;
  bottom: 0;
  background: var(--panel);
  box-shadow: 0 1.5rem 0 2rem var(--panel);
}

@media (hover: none) {
  .help :global(.shortcuts) { display: none }
}

@variant shortest-dialog {
  :global(dialog) h2 { margin: 0 0 0.25rem; font-size: 1.25rem }
  .help { gap: 0.5rem }
}
