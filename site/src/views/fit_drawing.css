.fit { display: block; width: 100%; max-height: 31rem; margin-top: 0.9rem; overflow: visible; }

.stripes { stroke-dasharray: 6; stroke-linecap: butt; }
.unknown .base { --feel: #968c84; }
.unknown .stripes { --feel: #dcd5cc; }

.sign circle { fill: #fffdf9; stroke: #453c38; }

.sign path {
  fill: none;
  stroke: #2b2522;
  stroke-width: 2;
  stroke-linecap: round;
  stroke-linejoin: round;
}

.sign text { fill: #2b2522; font-size: 15px; font-weight: 700; text-anchor: middle; }
.upright { rotate: 90deg; }

.leader { stroke: var(--muted-foreground); stroke-dasharray: 2 3; }
.on-left { text-anchor: end; }
.part { fill: var(--muted-foreground); font-size: 15px; }
.feel { fill: var(--foreground); font-size: 15px; font-weight: 600; }

.legend {
  display: flex;
  flex-wrap: wrap;
  gap: 0.2rem 0.7rem;
  justify-content: center;
  margin: 0.5rem 0 0;
  padding: 0;
  color: var(--muted-foreground);
  font-size: 0.8rem;
  list-style: none;
}

.legend li { display: flex; gap: 0.3rem; align-items: center; margin: 0; }

.legend li::before {
  content: "";
  width: 1.1rem;
  height: 0.6rem;
  border-radius: 1rem;
  background: var(--feel);
}

.legend .uncertain::before {
  background: repeating-linear-gradient(90deg, #968c84 0 3px, #dcd5cc 3px 6px);
}
