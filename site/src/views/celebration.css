.celebration { position: absolute; inset: 0; overflow: hidden; pointer-events: none }

i {
  position: absolute;
  top: 100%;
  aspect-ratio: 1;
  border: 2px solid;
  border-radius: 50%;
  box-shadow: 0 0 0.7rem, inset 0 0 0.4rem;
  opacity: 0;
  animation: rise 3s ease-in 3;
}

@keyframes rise {
  from { opacity: 1 }
  to { top: -10%; opacity: 0.5 }
}

@media (prefers-reduced-motion: reduce) {
  i { animation: none }
}
