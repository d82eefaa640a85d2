@import "stet/look";

@palette { color: #7a3558; gray: warm }

:root {
  --font-heading: "Iowan Old Style", "Palatino Linotype", Palatino, Georgia, "Liberation Serif", serif;
  --paper: #f6f0e6;
  --panel: #fffdf9;
  --tape: #f3cb52;
  --tape-ink: #453c38;
  --blank-tape: #f0e8da;
  --marked-tape: #efb81f;
  --figure: #ece2d5;
  --figure-edge: #bcab96;
  --alarm: #a5231f;
}

@media screen and (prefers-color-scheme: dark) {
  :root {
    --paper: #191614;
    --panel: #24201d;
    --blank-tape: #332d29;
    --marked-tape: #94700c;
    --figure: #4b433d;
    --figure-edge: #70655b;
    --alarm: #ffa49e;
  }
}

/* A tape measure runs along the top of the page. */
body {
  min-height: 100dvh;
  background:
    repeating-linear-gradient(90deg, var(--tape-ink) 0 1px, transparent 1px 50px) 0 0 / 100% 10px no-repeat,
    repeating-linear-gradient(90deg, var(--tape-ink) 0 1px, transparent 1px 10px) 0 0 / 100% 5px no-repeat,
    linear-gradient(var(--tape), var(--tape)) 0 0 / 100% 16px no-repeat,
    var(--paper);
}

.page {
  display: grid;
  grid-template-columns: minmax(0, 1fr);
  gap: 1.25rem;
  max-width: 82rem;
  margin-inline: auto;
  padding: 2.25rem clamp(0.6rem, 2vw, 1.5rem) 2rem;
}

.page > main {
  display: grid;
  grid-template-columns: minmax(0, 1fr);
  gap: 1.25rem;
  align-items: start;
  outline: none;
}

.page > footer { font-size: 0.85rem; text-align: center; }

.masthead {
  display: flex;
  flex-wrap: wrap;
  gap: 0.75rem;
  align-items: end;
  justify-content: space-between;
}

.masthead h1 { font-size: clamp(1.9rem, 4vw, 2.6rem); font-weight: 600; line-height: 1.1; }
.masthead em { color: var(--primary-text); font-weight: 400; }

.panel {
  display: grid;
  grid-template-columns: minmax(0, 1fr);
  gap: 1rem;
  padding: clamp(0.9rem, 2vw, 1.25rem);
  border: 1px solid var(--border);
  border-radius: 14px;
  background: var(--panel);
}

:where(.panel, dialog) :where(h2, h3, h4, p) { margin: 0; }

.panel h2 {
  display: flex;
  gap: 0.6rem;
  align-items: center;
  font-family: var(--font-heading);
  font-size: 1.35rem;
}

.step {
  display: grid;
  flex: none;
  place-items: center;
  width: 1.6rem;
  height: 1.6rem;
  border-radius: 50%;
  background: var(--tape);
  color: var(--tape-ink);
  font: 700 0.85rem var(--font-sans);
}

/* A button that's a picture with a caption. */
.tile {
  display: flex;
  flex-direction: column;
  gap: 0.3rem;
  align-items: center;
  justify-content: start;
  padding: 0.5rem;
  border: 1px solid transparent;
  border-radius: 10px;
  line-height: 1.2;
  text-align: center;
  white-space: normal;
}

.tile:hover { background: var(--paper); }
.tile[aria-pressed="true"] { border-color: var(--primary-text); background: var(--paper); }

.about-her { display: grid; grid-template-columns: minmax(0, 1fr); gap: 1.25rem; }

@media (min-width: 60rem) {
  .page > main { grid-template-columns: 25rem minmax(0, 1fr); }
}

/* Each feel has one color wherever it shows: warm for tight, and cool for loose. */
.tag, .choice, [data-feel] {
  --feel: #857b74;
  --feel-text: color-mix(in oklab, var(--feel) 55%, var(--foreground));
  --feel-wash: color-mix(in oklab, var(--feel) 17%, var(--panel));
}

[data-feel="too_tight"] { --feel: #cf3a36; }
[data-feel="snug"] { --feel: #ec9420; }
[data-feel="right"] { --feel: #2f9162; }
[data-feel="loose"] { --feel: #4b9fe3; }
[data-feel="too_loose"] { --feel: #6552c4; }

.tag {
  display: inline-block;
  padding: 0.15rem 0.55rem;
  border: 1px solid transparent;
  border-radius: 1rem;
  background: var(--feel-wash);
  color: var(--feel-text);
  font-size: 0.8rem;
  line-height: 1.45;
}

/* A band marks one area of a figure, and its halo sets it off from the cloth. */
.band, .halo { fill: none; stroke-linecap: round; }
.band { stroke: var(--feel, #7a3558); stroke-width: 16; transition: stroke 0.2s; }
.halo { stroke: #fffdf9; stroke-width: 20; }

/* A garment's name, with its buttons at the end of the line. */
.titled { display: flex; gap: 0.5rem; align-items: center; justify-content: space-between; }
.tools { display: flex; color: var(--muted-foreground); }
