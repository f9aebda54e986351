.kiln {
  position: relative;
  overflow: hidden;
  border-radius: 24px;
  background: url(/bricks.svg) center, #2a1711;
  box-shadow: inset 0 0 120px 20px rgb(0 0 0 / 0.6);
  user-select: none;
}

svg { position: absolute; inset: 0; width: 100%; height: 100%; touch-action: none }
