/* The height is fixed, or the picture would shift under the pointer as these words changed. They
   can use most of the tray's padding too, which is least at the bottom. */
.advice {
  --overhang: calc(var(--tray-padding-bottom) - 0.15rem);

  container-type: inline-size;
  flex: 1 1 22.5rem;
  display: flex;
  gap: 0.4rem;
  align-items: end;
  height: calc(var(--tray-height) + 2 * var(--overhang));
  margin-block: calc(-1 * var(--overhang));
}

.words {
  flex: 1;
  display: flex;
  flex-wrap: wrap;
  gap: 0 0.6rem;
  align-content: safe center;
  align-items: baseline;
  min-width: 0;
  height: 100%;
  padding-bottom: 2px;
  overflow: auto;
  font-size: clamp(0.8rem, 3.8cqw, 0.92rem);
  line-height: 1.25;
}

h2 { margin: 0; font-size: 1.35em; }
p { flex: 100%; margin: 0; }
.refused, .leaver { color: #b01c27; }
.leaver { flex: auto; font-weight: 600; }
.extras { color: #85560a; font-weight: 600; }

/* A mouse loses its aim on the way to this button, so it's only for fingers. */
button { display: none; flex: none; align-self: center; }
@media (any-pointer: coarse) {
  button { display: block; }
}

/* Nor can a mouse get here to scroll, so words that don't fit rise above the tray. */
@media (min-width: 800px) and (height > 520px) {
  .words {
    z-index: 1;
    height: auto;
    min-height: 100%;
    background: var(--paper);
    box-shadow: -0.3rem 0 var(--paper);
  }
}

@media (max-width: 900px) and (orientation: portrait), (max-height: 520px) {
  .advice { flex-basis: 16rem; height: 5.6rem; margin: 0; }
  .words { font-size: 0.8rem; }
}

@media (max-width: 900px) and (orientation: portrait) {
  .advice { flex: none; }
}
