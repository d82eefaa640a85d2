.shop { container-type: inline-size; }
.rail { display: grid; grid-template-columns: repeat(4, minmax(0, 1fr)); gap: 2px; --thumbnail: 3.2rem; }
.rail .tile { padding-inline: 0; font-size: 0.72rem; }

@container (min-width: 26rem) { .rail { grid-template-columns: repeat(6, minmax(0, 1fr)); } }
@container (min-width: 45rem) { .rail { grid-template-columns: repeat(12, minmax(0, 1fr)); } }
