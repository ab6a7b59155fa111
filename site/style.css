@import "stet/look";

@palette { color: #b0578d; buttons: ink }

:root {
  --font-heading: "Didot", "Bodoni 72", "Playfair Display", Georgia, "Liberation Serif", serif;
  --font-size: 15px;
  --panel: #1d1220;
  --panel-edge: #3b2838;
  --gold: #f3d08a;
}

html { background: #0d070f }
body { min-height: 100dvh; background: radial-gradient(ellipse at 50% 30%, #2a1022, #0d070f 75%) }

.sun { --troupe: #ffb84d }
.moon { --troupe: #8fd0ff }

.controls { display: flex; flex-wrap: wrap; align-items: center; justify-content: center; gap: 0.4rem }
.controls label { margin: 0 0.5rem }

.controls button:not(.ghost, .primary), .controls select { background-color: #33203a }
button.primary { background: var(--gold); color: #26140a }
button.primary:hover { background: #ffe3a8 }

dialog { background: var(--panel); border: 1px solid var(--panel-edge) }
dialog small { color: #bba7b5 }
dialog h2 { font: italic 1.7rem var(--font-heading); color: var(--gold) }
