.cloth, .seams {
  stroke: #453c38;
  stroke-linecap: round;
  stroke-linejoin: round;
  vector-effect: non-scaling-stroke;
}

.seams { fill: none; opacity: 0.4; }
.thumbnail { display: block; flex: none; width: var(--thumbnail, 3.5rem); height: var(--thumbnail, 3.5rem); }
.mannequin { fill: light-dark(#ece2d5, #4b433d); stroke: light-dark(#c2b3a0, #70655b); }
.hair { fill: light-dark(#b7a48e, #70655b); }
