.pads { display: none; justify-content: space-between; width: 100% }
.pads div { display: flex; gap: 0.4rem }

button {
  width: min(4.2rem, 16.5vw);
  height: 4.2rem;
  padding: 0;
  border-radius: 1.2rem;
  font-size: 1.6rem;
  touch-action: none;
  -webkit-user-select: none;
  user-select: none;
}

button[aria-label=Leap] { font-size: 0.95rem }
button:active { filter: brightness(1.8) }

@media (any-pointer: coarse) and (hover: none) { .pads { display: flex } }

/* On a phone that's held sideways, they go in the corners beside the gauges. */
@media (max-height: 520px) { .pads { position: absolute; bottom: 0 } }
