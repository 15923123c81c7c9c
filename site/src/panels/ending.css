.ending {
  flex: 1;
  display: flex;
  flex-wrap: wrap;
  gap: 0.6rem 2rem;
  align-items: center;
  justify-content: space-between;
  min-height: var(--tray-height);
}

.ending > :first-child { flex: 1 1 18rem; }
h2 { margin: 0 0 0.25rem; font-size: clamp(1.3rem, 3vw, 1.8rem); outline: none; }
p { margin: 0; }
.best, .unused { color: var(--muted-foreground); }

@media (max-width: 900px) and (orientation: portrait) {
  .ending { padding-bottom: 0.7rem; }
}
