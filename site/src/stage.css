.stage {
  position: relative;
  aspect-ratio: 1000 / 860;
  overflow: hidden;
  border-radius: 10px;
  box-shadow: 0 0 0 1px #c9973f55, 0 18px 60px #000a;
}

canvas { position: absolute; inset: 0; width: 100%; height: 100% }

.begin { position: absolute; top: 50%; left: 50%; translate: -50% -50%; scale: 1.25 }
