.panel { gap: 0.7rem; }
.measurement { display: grid; grid-template-columns: 1fr auto; gap: 0.15rem; font-size: 0.9rem; }
.unknown { color: var(--muted-foreground); font-weight: 400; }

.tape {
  position: relative;
  grid-column: 1 / -1;
  height: 1.4rem;
  overflow: hidden;
  border-radius: 4px;
  background: var(--blank-tape);
}

.possible {
  position: absolute;
  inset-block: 0;
  min-width: 4px;
  background: var(--marked-tape);
  transition: left 0.35s, width 0.35s;
}

/* A single measurement has no width, so its mark is centered on it, in a stronger color. */
.possible.point { background: var(--primary-text); translate: -50%; }

/* An open end fades away. */
.possible:not(.has-floor) { mask: linear-gradient(to left, black, #0004); }
.possible:not(.has-ceiling) { mask: linear-gradient(to right, black, #0004); }

.tick {
  position: absolute;
  inset-block: 0;
  padding-top: 0.5rem;
  background: linear-gradient(currentColor 0 0) top / 1px 5px no-repeat;
  opacity: 0.8;
  font-size: 0.68rem;
  line-height: 1;
  translate: -50%;
}

@media (prefers-reduced-motion: reduce) { .possible { transition: none; } }
