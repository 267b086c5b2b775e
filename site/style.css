@import "stet/look";

@palette { color: #6f7dff }

:root {
  --deep: #030514;
  --panel: #090c24;
  --line: #232a55;
  --pink: #ff4fa8;
  --cyan: #35d6f2;
  --food: #ff9a52;
  --junk: #a38cff;
  --water: #46aaff;
  --font-sans: ui-rounded, system-ui, sans-serif;
}

body { margin: 0; background: var(--deep); overscroll-behavior: none }

main {
  --secondary: #1d2350;
  display: grid;
  grid-template: "panel arena" 100dvh / 21.5rem minmax(0, 1fr);
  background: var(--deep);
}

/* On a phone, the rail is the strip of buttons beside the sea. */
.arena {
  --rail: 2.5rem;
  display: grid;
  grid-area: arena;
  grid-template: auto minmax(0, 1fr) / minmax(0, 1fr);
}

aside {
  display: flex;
  flex-direction: column;
  grid-area: panel;
  gap: 0.9rem;
  padding: 1rem;
  overflow-y: auto;
  border-right: 1px solid var(--line);
  background: var(--panel);
}

/* The histograms share whatever height the rest of the panel leaves. */
aside:has(#hunt) { --rest-of-panel: 44rem }
aside:has(#hunt):has([aria-label="Clean filters"]) { --rest-of-panel: 47rem }

button.primary {
  border: 0;
  border-radius: 2rem;
  background: linear-gradient(100deg, #ff6cb8, #ffab6b);
  box-shadow: 0 0 1.4rem -0.3rem var(--pink);
  color: #20030f;
  font-weight: 800;
}

button.primary:hover { filter: brightness(1.12) }
button.primary:disabled { filter: grayscale(1) }

.food { color: var(--food) }
.junk { color: var(--junk) }
.water { color: var(--water) }

dialog {
  --background: var(--panel);
  --popover: var(--panel);
  --border: var(--line);
  width: 36rem;
  max-width: calc(100vw - 1rem);
  padding: clamp(0.6rem, 3vw, 1.75rem);
  border: 1px solid var(--pink);
  border-radius: 1.2rem;
  background: var(--panel);
  box-shadow: 0 0 3rem -1rem var(--pink);
}

dialog h2 {
  margin: 0.25rem 0 1rem;
  font-size: 2.2rem;
  font-style: italic;
  text-align: center;
  text-shadow: 0 0 0.15em var(--pink), 0 0 0.7em var(--pink);
}

#results :is(th, td, th *) { min-width: 0; font-size: clamp(0.7rem, 2.8vw, 0.9rem) }
#results :is(th, td) { padding-inline: clamp(0.2rem, 1vw, 0.75rem); background: var(--panel) }
dialog > p { text-align: center }

dialog footer {
  display: flex;
  flex-wrap: wrap;
  justify-content: center;
  gap: 0.6rem;
  margin-top: 1rem;
}

@media (width < 760px) and (orientation: portrait) {
  main {
    grid-template: "arena" minmax(0, 1fr) "panel" min(22.5rem, 50dvh) / minmax(0, 1fr);
    height: 100dvh;
  }

  aside { gap: 0.5rem; padding: 0.6rem 0.75rem; border-top: 1px solid var(--line); border-right: 0 }
}

@media (width < 760px) and (orientation: landscape) {
  main { grid-template-columns: clamp(16rem, 45vw, 21.5rem) minmax(0, 1fr) }
}

/* The smallest phones still have to show all three sliders and the gulp button. */
@media (height < 370px) or ((width < 760px) and (height < 700px)) {
  aside { gap: 0.25rem; padding: 0.35rem }
}

/* The results have to fit, or focusing their first button would scroll the winner out of sight. */
@media (height < 700px) {
  #results { max-height: calc(100dvh - 0.5rem); padding: 0.5rem }
  #results h2 { margin: 0 0 0.25rem; font-size: 1.5rem }
  #results :is(th, td) { height: auto; padding-block: 0.2rem }
  #results th * { min-height: 0 }
  #results > p { margin: 0.25rem 0; font-size: 0.8rem }
  #results footer { margin-top: 0.5rem }
}

@media (height < 450px) {
  #results { font-size: 0.75rem; line-height: 1.25 }
  #results h2 { margin: 0; font-size: 1.25rem }
  #results :is(th, td, th *) { padding-block: 0.05rem; font-size: 0.75rem }
  #results > p { font-size: 0.75rem }
  #results footer { gap: 0.4rem; margin-top: 0.25rem }
  #results footer button { padding-inline: 0.75rem; font-size: 0.8rem }
}
