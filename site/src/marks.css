/* The buttons have to tile the floor. A gap, even a rounded corner, would end a drag that crossed it. */
button {
  all: unset;
  position: absolute;
  touch-action: manipulation;
  -webkit-tap-highlight-color: transparent;
}

button:focus-visible { outline: 2px solid #fff; outline-offset: -4px }

.own, .target { cursor: pointer }

/* A dancer's head is in front of the square behind her, and a click there is meant for her. */
.occupied::before { content: ""; position: absolute; inset: -38% 32% 50% }

/* A ring is in front of any head. The padding makes up for rounding to whole pixels. */
.ring { position: absolute; z-index: 1; left: 50%; translate: -50% -50%; box-sizing: content-box; padding: 0.5px; border-radius: 50% }
