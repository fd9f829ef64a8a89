/* style.css shows these on a touch screen, and places them. */
.pads { display: none; justify-content: space-between; width: 100% }
.pads div { display: flex; gap: 0.4rem }

button {
  width: min(4.2rem, 16.5vw);
  height: min(4.2rem, 10.2vmax);
  padding: 0;
  border-radius: 1.2rem;
  font-size: 1.6rem;
  -webkit-user-select: none;
  user-select: none;
}

button[aria-label=Leap] { font-size: 0.95rem }
button:active { filter: brightness(1.8) }
