footer {
  position: sticky;
  bottom: 0;
  display: grid;
  grid-template-columns: auto 1fr;
  gap: 0.5rem;
  margin-top: auto;
  background: var(--panel);
  box-shadow: 0 0.5rem 0 0.75rem var(--panel);
}

@variant sideways-phone {
  button { padding-inline: 0.6rem; font-size: 0.85rem }
}

.crowded { grid-template-columns: auto auto minmax(max-content, 1fr); gap: 0.3rem }
.crowded button { padding: 0 0.5rem; font-size: 0.78rem; line-height: 1.1; white-space: normal }
