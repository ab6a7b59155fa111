.house {
  /* The stage is as large as it can be while two rows of controls stay in the window. */
  --stage-width: clamp(26rem, (100dvh - 13.8rem) * 1000 / 860, 64rem);
  max-width: calc(var(--stage-width) + 38rem);
  margin-inline: auto;
  padding: 0.6rem 1rem;
  background: none;
}

header {
  display: flex;
  flex-wrap: wrap;
  align-items: center;
  justify-content: space-between;
  gap: 0.3rem 1rem;
  margin-bottom: 0.6rem;
}

h1 {
  font: italic 500 2rem/1.25 var(--font-heading);
  color: var(--gold);
  text-shadow: -0.3em 0.12em 1px #8fd0ff26;
}

main {
  display: grid;
  grid-template: "sun center moon" / minmax(14rem, 1fr) minmax(0, var(--stage-width)) minmax(14rem, 1fr);
  align-items: start;
  gap: 1rem;
}

.center { grid-area: center; display: grid; gap: 0.5rem }

.search { margin: 0; padding: 0.6rem 0; border-top: 1px solid var(--panel-edge); font-size: 0.8rem; color: #bba7b5 }

@media (max-width: 62rem) {
  .house { max-width: 44rem; padding-inline: 0.4rem }
  header { justify-content: center }
  h1 { font-size: 1.7rem }
  main { grid-template: "center center" "sun moon" / minmax(0, 1fr) minmax(0, 1fr); gap: 0.7rem 0.4rem }
}

@media (max-width: 34rem) {
  header { gap: 0 }
  header .controls { gap: 0 }
  header button :global(svg) { display: none }
}
