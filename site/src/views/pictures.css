.cloth, .seams {
  stroke: #453c38;
  stroke-linecap: round;
  stroke-linejoin: round;
  vector-effect: non-scaling-stroke;
}

.seams { fill: none; opacity: 0.4; }

.thumbnail {
  display: block;
  flex: none;
  width: var(--thumbnail, 3.5rem);
  height: var(--thumbnail, 3.5rem);
}

.mannequin { fill: var(--figure); stroke: var(--figure-edge); }
.hair { fill: var(--figure-edge); }
