.stage { position: relative; overflow: hidden }

canvas {
  position: absolute;
  inset: 0;
  width: 100%;
  height: 100%;
  cursor: crosshair;
  touch-action: none;
  user-select: none;
  -webkit-user-select: none;
}

#remark {
  position: absolute;
  inset: auto 8rem 0.75rem;
  width: fit-content;
  margin: 0 auto;
  padding: 0.45em 1em;
  border: 1px solid var(--line);
  border-radius: 1.2em;
  background: color-mix(in srgb, var(--panel) 88%, transparent);
  text-align: center;
  pointer-events: none;
}

#remark.alarm {
  border-color: #ff5a5a;
  background: #4a0713;
  box-shadow: 0 0 1.2rem #ff2a2a;
  font-weight: 700;
}

@media (width < 1000px) {
  #remark { inset: auto 8.5rem 0.5rem 0.5rem; margin: 0; font-size: 0.72rem; text-align: left }
}
