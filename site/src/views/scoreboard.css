header {
  display: flex;
  align-items: center;
  gap: clamp(0.5rem, 2vw, 1.5rem);
  padding: 0.5rem clamp(0.5rem, 2vw, 1.25rem);
  font-variant-numeric: tabular-nums;
}

[role="timer"] {
  min-width: 2ch;
  margin: 0;
  font-size: clamp(1.6rem, 4vw, 2.5rem);
  font-weight: 800;
  line-height: 1;
  text-shadow: 0 0 0.5em var(--cyan);
}

.urgent { color: #ffd0d0; text-shadow: 0 0 0.2em red, 0 0 0.6em red }

ul {
  display: grid;
  flex: 1;
  grid-template-columns: repeat(4, minmax(0, 8.5rem));
  gap: clamp(0.25rem, 1vw, 0.75rem);
  margin: 0;
  padding: 0;
}

li {
  display: grid;
  grid-template-columns: auto auto;
  align-items: center;
  justify-content: space-between;
  padding: 0.2em 0.55em;
  border: 1px solid color-mix(in srgb, currentColor 30%, transparent);
  border-radius: 0.6rem;
  font-size: clamp(0.62rem, 1.4vw, 0.8rem);
  line-height: 1.25;
}

li:first-child { border-color: currentColor; box-shadow: 0 0 0.9rem -0.3rem }
strong { grid-column: 1 / -1; color: white; font-size: min(1.3em, 1.6vw) }

.pips { display: flex; gap: 0.2em }
i { width: 0.6em; height: 0.6em; border: 1px solid; border-radius: 50%; background: currentColor }
.spent { background: none; opacity: 0.5 }

.tools { display: flex }

#depth { --depth-flow: column; --depth-size: 1.3em; font-size: 0.75rem; line-height: 1.3 }

@variant depth-above-scores {
  header { flex-wrap: wrap; row-gap: 0.1rem }
  #depth { --depth-flow: row; --depth-size: 1em; flex-basis: 100%; order: -1 }
}

/* The buttons hang below the row, in the rail. */
@variant small-sea {
  header { position: relative; gap: 0.1rem 0.25rem; padding: 0.1rem 0.25rem }
  #depth { font-size: 0.68rem; line-height: 1.1 }
  [role="timer"] { font-size: clamp(1.3rem, 3.5vw, 2rem) }
  ul { gap: 0.2rem }
  li { padding: 0.1em 0.3em; font-size: clamp(0.6rem, 1.3vw, 0.8rem) }
  strong { font-size: 1.2em }
  .tools { position: absolute; inset: 100% 0 auto auto; z-index: 1; flex-direction: column }
  .tools button { width: var(--rail); min-width: 0 }
}
