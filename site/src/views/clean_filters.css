section { display: grid; grid-template-columns: repeat(4, auto); gap: 0.25rem }
h3 { grid-column: 1 / -1; margin: 0; font-size: 0.8rem }

button {
  justify-content: center;
  min-height: 2rem;
  padding: 0 0.2rem;
  border: 1px solid color-mix(in srgb, currentColor 55%, transparent);
  border-radius: 0.6rem;
  background: var(--deep);
  font-size: 0.7rem;
  text-align: center;
}

button:hover { border-color: currentColor }

button[aria-pressed="true"] {
  border-color: currentColor;
  box-shadow: 0 0 0.8rem -0.15rem, inset 0 0 0.8rem -0.3rem;
}

span { color: white }

@variant wider-than-phone {
  section { grid-template-columns: min-content repeat(4, auto); align-items: center }
  h3 { grid-column: auto; font-size: 0.7rem; line-height: 1.1 }
}
