/* The height is fixed, since a picture that moved as these words changed would slip from under the pointer. */
.advice { flex: 1 1 14rem; height: 7.5rem; overflow: auto; align-content: center; font-size: 0.92rem; }
h2 { margin: 0 0 0.2rem; font-size: 1.2rem; }
p { margin: 0; }
.refused { color: #b01c27; }
