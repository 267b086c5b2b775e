.stage { position: relative; display: grid; grid-template-rows: minmax(0, 1fr); overflow: hidden }
.sea { position: relative }

canvas {
  position: absolute;
  inset: 0;
  width: 100%;
  height: 100%;
  cursor: crosshair;
  touch-action: none;
  user-select: none;
  -webkit-user-select: none;
}

#remark {
  position: absolute;
  inset: auto 8rem 0.75rem;
  width: fit-content;
  margin: 0 auto;
  padding: 0.45em 1em;
  border: 1px solid var(--line);
  border-radius: 1.2em;
  background: color-mix(in srgb, var(--panel) 88%, transparent);
  text-align: center;
  pointer-events: none;
}

#remark.alarm {
  border-color: #ff5a5a;
  background: #4a0713;
  box-shadow: 0 0 1.2rem #ff2a2a;
  font-weight: 700;
}

@variant narrow-sea {
  #remark { inset: auto 8.5rem 0.5rem 0.5rem; margin: 0; font-size: 0.72rem; text-align: left }
}

@variant small-sea {
  canvas { width: calc(100% - var(--rail)) }
  .sea :global(.zoomable-buttons) { inset: auto 0.25rem 0.25rem auto; flex-direction: column }

  /* It's always two lines high, so that a new remark doesn't resize the sea. */
  #remark {
    position: static;
    box-sizing: content-box;
    align-content: center;
    width: auto;
    min-height: 2lh;
    margin: 0;
    padding: 0.15rem 0.5rem;
    border-width: 1px 0 0;
    border-radius: 0;
    font-size: 0.72rem;
    line-height: 1.25;
    text-align: center;
  }

  #remark.alarm { box-shadow: none }
}
