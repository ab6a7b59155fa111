.help { width: min(42rem, 100vw - 1.5rem); max-width: none }
h2 { outline: none }
canvas { display: block; width: 100%; height: auto; aspect-ratio: 1000 / 310; margin-top: 0.7rem; border-radius: 8px }
ol { margin: 0.8rem 0; padding-left: 1.3rem }
li { margin: 0.35rem 0 }
b { color: var(--gold) }
