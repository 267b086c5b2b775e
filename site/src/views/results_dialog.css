/* Other files draw the dialog, its table and the depth's line, so their rules are :global. */
:global(#results :is(th, td, th *)) { min-width: 0; font-size: clamp(0.7rem, 2.8vw, 0.9rem) }

:global(#results :is(th, td)) {
  padding-inline: clamp(0.2rem, 1vw, 0.75rem);
  background: var(--panel);
}

/* The results have to fit, or focusing their first button would scroll the winner out of sight. */
@variant short-dialog {
  :global(#results) { max-height: calc(100dvh - 0.5rem); padding: 0.5rem }
  :global(#results) h2 { margin: 0 0 0.25rem; font-size: 1.5rem }
  :global(#results :is(th, td)) { height: auto; padding-block: 0.2rem }
  :global(#results th *) { min-height: 0 }
  :global(#results > p) { margin: 0.25rem 0; font-size: 0.8rem }
  :global(#results) footer { margin-top: 0.5rem }
}

@variant shortest-dialog {
  :global(#results) { font-size: 0.75rem; line-height: 1.25 }
  :global(#results) h2 { margin: 0; font-size: 1.25rem }
  :global(#results :is(th, td, th *)) { padding-block: 0.05rem; font-size: 0.75rem }
  :global(#results > p) { font-size: 0.75rem }
  :global(#results) footer { gap: 0.4rem; margin-top: 0.25rem }
  :global(#results) footer button { padding-inline: 0.75rem; font-size: 0.8rem }
}
