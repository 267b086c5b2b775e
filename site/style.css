@import "stet/look";

/* Tailwind is here only so that the layouts can have names. Its theme would change the look's
   spacing and shadows, so that's emptied. */
@import "tailwindcss/theme";
@import "./layouts.css";

@theme { --*: initial }

@palette { color: #6f7dff }

:root {
  --deep: #030514;
  --panel: #090c24;
  --line: #232a55;
  --pink: #ff4fa8;
  --cyan: #35d6f2;
  --food: #ff9a52;
  --junk: #a38cff;
  --water: #46aaff;
  --font-sans: ui-rounded, system-ui, sans-serif;
}

body { margin: 0; background: var(--deep); overscroll-behavior: none }

main {
  --secondary: #1d2350;
  display: grid;
  grid-template: "panel arena" 100dvh / 21.5rem minmax(0, 1fr);
  background: var(--deep);
}

/* The rail is the strip of buttons beside a small sea. */
.arena {
  --rail: 2.5rem;
  display: grid;
  grid-area: arena;
  grid-template: auto minmax(0, 1fr) / minmax(0, 1fr);
}

aside {
  display: flex;
  flex-direction: column;
  grid-area: panel;
  gap: 0.9rem;
  padding: 1rem;
  overflow-y: auto;
  border-right: 1px solid var(--line);
  background: var(--panel);
}

/* The histograms share whatever height the rest of the panel leaves. */
aside:has(#hunt) { --rest-of-panel: 44rem }
aside:has(#hunt):has([aria-label="Clean filters"]) { --rest-of-panel: 47rem }

button.primary {
  border: 0;
  border-radius: 2rem;
  background: linear-gradient(100deg, #ff6cb8, #ffab6b);
  box-shadow: 0 0 1.4rem -0.3rem var(--pink);
  color: #20030f;
  font-weight: 800;
}

button.primary:hover { filter: brightness(1.12) }
button.primary:disabled { filter: grayscale(1) }

.food { color: var(--food) }
.junk { color: var(--junk) }
.water { color: var(--water) }

/* The help and the results share these. */
dialog {
  --background: var(--panel);
  --popover: var(--panel);
  --border: var(--line);
  width: 36rem;
  max-width: calc(100vw - 1rem);
  padding: clamp(0.6rem, 3vw, 1.75rem);
  border: 1px solid var(--pink);
  border-radius: 1.2rem;
  background: var(--panel);
  box-shadow: 0 0 3rem -1rem var(--pink);
}

dialog h2 {
  margin: 0.25rem 0 1rem;
  font-size: 2.2rem;
  font-style: italic;
  text-align: center;
  text-shadow: 0 0 0.15em var(--pink), 0 0 0.7em var(--pink);
}

dialog > p { text-align: center }

dialog footer {
  display: flex;
  flex-wrap: wrap;
  justify-content: center;
  gap: 0.6rem;
  margin-top: 1rem;
}

@variant upright-phone {
  main {
    grid-template: "arena" minmax(0, 1fr) "panel" min(22.5rem, 50dvh) / minmax(0, 1fr);
    height: 100dvh;
  }

  aside { gap: 0.5rem; padding: 0.6rem 0.75rem; border-top: 1px solid var(--line); border-right: 0 }
}

@variant sideways-phone {
  main { grid-template-columns: clamp(16rem, 45vw, 21.5rem) minmax(0, 1fr) }
}

@variant smallest-phone {
  aside { gap: 0.25rem; padding: 0.35rem }
}
