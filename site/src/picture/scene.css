/* The padding keeps the tree below the title, while the sky runs on behind it. There's more if the
   open houses would otherwise reach the masthead's tools. --lift raises the ground over the zoom's
   buttons, and comes from camera.stet. */
.scene {
  --below-tools: calc(100cqh - var(--tools-bottom) - 0.2rem - var(--lift));
  --tallest-view: calc(var(--below-tools) * var(--view-per-sites));

  display: block;
  box-sizing: border-box;
  width: 100cqw;
  height: 100cqh;
  padding-block: max(2.6rem, 100cqh - var(--lift) - var(--tallest-view)) var(--lift);
  overflow: visible;
  user-select: none;

  /* Unless the wide landscape is clipped here, Chromium draws a zoomed picture blurred. */
  clip-path: inset(0);
}
