@import "stet/look";

@palette { color: #6f7dff }

:root {
  --deep: #030514;
  --panel: #090c24;
  --line: #232a55;
  --pink: #ff4fa8;
  --cyan: #35d6f2;
  --food: #ff9a52;
  --junk: #8f7bff;
  --font-sans: ui-rounded, system-ui, sans-serif;
}

body { margin: 0; background: var(--deep); overscroll-behavior: none }

main {
  display: grid;
  grid-template: "panel arena" 100dvh / 21.5rem minmax(0, 1fr);
  background: var(--deep);
}

.arena { display: grid; grid-area: arena; grid-template: auto minmax(0, 1fr) / minmax(0, 1fr) }

aside {
  display: flex;
  flex-direction: column;
  grid-area: panel;
  gap: 0.9rem;
  padding: 1rem;
  overflow-y: auto;
  border-right: 1px solid var(--line);
  background: var(--panel);
}

button.primary {
  border: 0;
  border-radius: 2rem;
  background: linear-gradient(100deg, #ff6cb8, #ffab6b);
  box-shadow: 0 0 1.4rem -0.3rem var(--pink);
  color: #20030f;
  font-weight: 800;
}

button.primary:hover { filter: brightness(1.12) }
button.primary:disabled { filter: grayscale(1) }

@media (width < 760px) and (orientation: portrait) {
  main { grid-template: "arena" minmax(0, 1fr) "panel" min(22.5rem, 50dvh) / minmax(0, 1fr); height: 100dvh }
  aside { gap: 0.5rem; padding: 0.6rem 0.75rem; border-top: 1px solid var(--line); border-right: 0 }
}
