.trait {
  display: grid;
  grid-template: "name span" "track track" "ends ends" / 1fr auto;
  margin-top: 0.2rem;
}

h3 { grid-area: name; margin: 0; font-size: 0.9rem }
output { grid-area: span; color: var(--muted-foreground); font-size: 0.8rem }
.track { display: grid; grid-area: track; grid-template-columns: minmax(0, 1fr) }

small {
  display: flex;
  grid-area: ends;
  justify-content: space-between;
  color: var(--muted-foreground);
  font-size: 0.7rem;
}

/* The margins line the bars up with the inner edges of the slider's thumbs. */
svg {
  width: calc(100% - 32px);
  height: clamp(1.25rem, (100vh - var(--rest-of-panel, 36rem)) / 3, 5rem);
  margin-inline: 16px;
}

.food { fill: var(--food) }
.junk { fill: var(--junk) }
.outside { opacity: 0.22 }

@variant compact-lamp {
  .trait { grid-template: "name track" "span track" / 4.5rem minmax(0, 1fr); margin: 0 }
  h3 { font-size: 0.8rem }
  output { font-size: 0.7rem }
  small { display: none }
  svg { height: 1.1rem }
}

@variant smallest-phone {
  .trait { grid-template-columns: 4rem minmax(0, 1fr) }
  h3 { font-size: 0.72rem }
  svg { height: 0.8rem }
}
