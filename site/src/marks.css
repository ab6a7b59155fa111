/* The buttons have to tile the floor. A gap, even a rounded corner, would end a drag that crossed it. */
button {
  all: unset;
  position: absolute;
  touch-action: manipulation;
  -webkit-tap-highlight-color: transparent;
}

button:focus-visible { outline: 2px solid #fff; outline-offset: -4px }

.own, .target { cursor: pointer }

/* A dancer's head is in front of the square behind her, and a click there is meant for her. */
.occupied::before { content: ""; position: absolute; inset: -38% 32% 50% }
