.pads { display: none; justify-content: space-between; width: 100% }
.pads div { display: flex; gap: 0.4rem }

button {
  width: min(4.2rem, 16.5vw);
  height: min(4.2rem, 10.2vmax);
  padding: 0;
  border-radius: 1.2rem;
  font-size: 1.6rem;
  -webkit-user-select: none;
  user-select: none;
}

button[aria-label=Leap] { font-size: 0.95rem }
button:active { filter: brightness(1.8) }

@media (any-pointer: coarse) and (hover: none) { .pads { display: flex } }

/* On a phone that's held sideways, they go in the corners, and leave room for the gauges between. */
@media (max-height: 520px) and (min-width: 560px) {
  .pads { position: absolute; bottom: 0 }
  button { width: min(4.2rem, (100vw - 18.5rem) / 6) }
}

/* A wide tablet has room for them there too, which keeps the gauges off the nest. */
@media (min-height: 521px) and (min-width: 860px) { .pads { grid-area: 2 / 1 } }
