/* The height is fixed, or the picture would shift under the pointer as these words changed. */
.advice {
  position: relative;
  flex: 1 1 16rem;
  height: 7.5rem;
  overflow: auto;
  align-content: center;
  font-size: 0.92rem;
  line-height: 1.35;
}

h2 { margin: 0 0 0.2rem; font-size: 1.25rem; }
p { margin: 0; }
.refused { color: #b01c27; }
.extras { color: #85560a; font-weight: 600; }

/* A mouse loses its aim on the way to this button, so it's only for fingers. */
button { display: none; }
@media (any-pointer: coarse) {
  .advice:has(button) { padding-right: 4.6rem; }
  button { display: block; position: absolute; right: 0; top: 50%; translate: 0 -50%; }
}

@media (max-width: 900px) and (orientation: portrait), (max-height: 520px) {
  .advice { height: 5.6rem; font-size: 0.8rem; line-height: 1.25; }
  h2 { margin: 0; font-size: 1.05rem; }
}

@media (max-width: 900px) and (orientation: portrait) {
  .advice { flex: none; }
}
