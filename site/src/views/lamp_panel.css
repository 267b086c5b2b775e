section { display: grid; gap: 0.6rem; font-variant-numeric: tabular-nums }

header {
  display: grid;
  grid-template: "title reset" "reading reading" / 1fr auto;
  align-items: center;
  gap: 0.2rem;
}

header button { grid-area: reset }
h2 { grid-area: title; margin: 0; font-size: 1.15rem; text-shadow: 0 0 0.7em var(--pink) }
p { grid-area: reading; margin: 0; color: var(--muted-foreground) }
b { color: white }

.kinds { display: grid; grid-template-columns: 0.9rem repeat(4, minmax(0, 1fr)); gap: 0.25rem }

.title {
  color: var(--junk);
  font-size: 0.65rem;
  font-weight: 700;
  line-height: 1;
  text-align: center;
  text-transform: uppercase;
  writing-mode: vertical-rl;
  rotate: 180deg;
}

.title.food { color: var(--food) }

.kind {
  display: grid;
  justify-content: center;
  justify-items: center;
  gap: 0;
  padding: 0.4rem 0 0.3rem;
  border: 1px solid var(--line);
  border-radius: 0.6rem;
  background: var(--deep);
  font-size: 0.7rem;
  line-height: 1.3;
}

.kind:hover { border-color: currentColor }

.kind[aria-pressed="true"] {
  border-color: currentColor;
  box-shadow: 0 0 0.8rem -0.15rem, inset 0 0 0.8rem -0.3rem;
}

.kind span { color: white }
.kind small { color: var(--muted-foreground); font-size: 0.95em }
.unlit span { color: var(--muted-foreground) }
.unlit svg { opacity: 0.4 }

svg { width: 3.2rem; height: 2rem; filter: drop-shadow(0 0 4px) }
path { fill: none; stroke: currentColor; stroke-width: 0.03; stroke-linecap: round }

@variant compact-lamp {
  section { gap: 0.3rem }
  header { grid-template: "reading reset" / 1fr auto; font-size: 0.78rem }
  h2, .kind small { display: none }
  .kind { padding: 0.15rem 0 }
  svg { height: 1.25rem }
}

@variant smallest-phone {
  section, .kinds { gap: 0.15rem }
  section { flex: 1 0 auto; align-content: space-evenly }
  header { gap: 0; font-size: 0.7rem }
  header button { height: 1.75rem; min-height: 0; padding: 0 0.4rem; font-size: inherit }
  .kinds { grid-template-columns: 0.65rem repeat(4, minmax(0, 1fr)) }
  .kind { padding: 0.1rem 0; font-size: 0.6rem; letter-spacing: -0.02em }
  svg { height: 1rem }
}
