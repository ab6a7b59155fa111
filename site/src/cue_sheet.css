.sheet {
  padding: 0.9rem 1rem 0.3rem;
  border: 1px solid var(--panel-edge);
  border-radius: 10px;
  background: var(--panel);
  transition: border-color 0.4s, box-shadow 0.4s;
}

.sun { grid-area: sun }
.moon { grid-area: moon }
.cued { border-color: var(--troupe); box-shadow: 0 0 26px -12px var(--troupe) }

h2, h3 { display: flex; align-items: center; gap: 0.4rem; margin: 0 }
h2 { font: italic 1.5rem var(--font-heading); color: var(--troupe) }
h3 { font: 600 1rem var(--font-sans) }
small { margin-left: auto; font: 0.8rem var(--font-sans); color: #bba7b5 }

/* On a narrow sheet "Cues left" takes two lines, so that the gaps never close. */
dl { display: flex; align-items: end; justify-content: space-between; gap: 0.6rem; margin: 0.7rem 0; text-align: center }
dt { font-size: 0.78rem; color: #bba7b5 }
dd { margin: 0; font: 1.6rem/1.2 var(--font-heading) }

ul, ol { margin: 0; padding: 0; list-style: none }
/* On a narrow sheet the steps shrink, so that the last one isn't pushed off it. */
ol { display: flex; gap: 0.25rem; min-width: 0 }

.line { margin: 0; padding: 0.65rem 0; border-top: 1px solid var(--panel-edge) }
.gone { color: #9a8694 }
.gone .queue { font-style: italic }

.queue { display: flex; align-items: center; gap: 0.5rem; min-height: 2.8rem; margin-top: 0.35rem }
.shadow { font-size: 0.72rem; line-height: 1.3; text-align: center; color: #bba7b5 }
.shadow b { display: block; font-size: 1rem; color: #f2e6ec }

.step {
  position: relative;
  display: grid;
  place-content: center;
  justify-items: center;
  width: 2.7rem;
  height: 2.8rem;
  margin: 0;
  border: 1px dashed #58405a;
  border-radius: 7px;
  font-size: 0.75rem;
  line-height: 1.3;
  color: #a08b9b;
}

.moving { border: none; background: var(--troupe); color: #1d1020; font-weight: 700 }
.arrow { display: grid }

@media (prefers-reduced-motion: no-preference) {
  ol:has(.moving) { animation: advance 0.6s ease }
}

@keyframes advance { from { translate: 1rem 0; opacity: 0.3 } }

@media (max-width: 34rem) {
  .sheet { padding: 0.5rem 0.45rem 0 }
  h2 { font-size: 1.2rem }
  dl { margin: 0.3rem 0 }
  dd { font-size: 1.25rem }
  .line { padding: 0.35rem 0 }
  .queue { gap: 0.3rem; min-height: 2.3rem; margin-top: 0.1rem }
  .step { width: 2.2rem; height: 2.3rem }
}

@media (max-width: 22rem) {
  dt, h2 small { font-size: 0.67rem }
}
