/* The padding keeps the tree below the title and its buttons, while the sky runs on behind them. */
.scene {
  display: block;
  box-sizing: border-box;
  width: 100cqw;
  height: 100cqh;
  padding-top: 2.6rem;
  overflow: visible;
  user-select: none;

  /* Unless the wide landscape is clipped here, Chromium draws a zoomed picture blurred. */
  clip-path: inset(0);
}
