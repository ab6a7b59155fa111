@import "stet/look";

@palette { color: #b0578d; buttons: ink }

:root {
  --font-heading: "Didot", "Bodoni 72", "Playfair Display", Georgia, "Liberation Serif", serif;
  --font-size: 15px;
  --panel: #1d1220;
  --panel-edge: #3b2838;
  --gold: #f3d08a;
}

body { min-height: 100dvh; background: radial-gradient(ellipse at 50% 30%, #2a1022, #0d070f 75%) fixed #0d070f }

.sun { --troupe: #ffb84d }
.moon { --troupe: #8fd0ff }

.controls { display: flex; flex-wrap: wrap; align-items: center; justify-content: center; gap: 0.4rem }
.controls label { margin: 0 0.5rem }

dialog h2 { font: italic 1.7rem var(--font-heading); color: var(--gold) }
