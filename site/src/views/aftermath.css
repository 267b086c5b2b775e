footer {
  position: sticky;
  bottom: 0;
  display: grid;
  grid-template-columns: auto 1fr;
  gap: 0.5rem;
  margin-top: auto;
  background: var(--panel);
  box-shadow: 0 0.5rem 0 0.75rem var(--panel);
}
