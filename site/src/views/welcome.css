section { display: grid; gap: 1.25rem; margin-block: auto; padding: 0.5rem }

h1 {
  margin: 0;
  color: #fff0f8;
  font-size: 3.3rem;
  font-style: italic;
  font-weight: 800;
  line-height: 1.25;
  text-align: center;
  text-shadow: 0 0 0.06em var(--pink), 0 0 0.25em var(--pink), 0 0 0.8em var(--pink);
  rotate: -4deg;
}

small {
  display: block;
  color: #dffaff;
  font-size: 0.32em;
  letter-spacing: 0.45em;
  text-shadow: 0 0 0.3em var(--cyan), 0 0 1em var(--cyan);
  text-transform: uppercase;
}

.lead { margin: 0; font-size: 1rem; text-align: center }
.deep { font-size: 2.3rem }
#target { margin: 0; color: var(--food); font-weight: 700; text-align: center }
#warning { margin: 0; color: #ffd840; text-align: center }
.hint { margin: 0; color: var(--cyan); font-size: 0.78rem; text-align: center }
button { min-height: 3.25rem; font-size: 1.1rem }

#resume {
  flex-direction: column;
  gap: 0;
  height: auto;
  padding: 0.2rem 0.75rem;
  border: 1px solid var(--cyan);
  border-radius: 2rem;
  line-height: 1.2;
  white-space: normal;
}

#remembered { color: var(--cyan); font-size: 0.7em; overflow-wrap: anywhere }

ol { display: grid; gap: 0.75rem; margin: 0; padding-left: 1.5rem; color: var(--muted-foreground) }
li::marker { color: var(--cyan); font-weight: 700 }
b { color: white }

@variant compact-welcome {
  section { gap: 0.6rem; padding: 0.3rem 0 0 }
  h1 { font-size: 2rem }
  .deep { font-size: 1.6rem }
  .lead, #target, #warning, ol { gap: 0.25rem; font-size: 0.75rem }
  button { min-height: 2.75rem }
  #resume { padding: 0.1rem 0.5rem; font-size: 0.95rem; line-height: 1.1 }
}

@variant smallest-phone {
  section:has(#resume) { gap: 0.35rem }
}
