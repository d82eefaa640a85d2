.shop { container-type: inline-size; }

.rail {
  display: grid;
  grid-template-columns: repeat(4, minmax(0, 1fr));
  gap: 2px;
  --thumbnail: 3.2rem;
}

.rail .tile { padding-inline: 0; font-size: 0.72rem; }

@container (min-width: 26rem) { .rail { grid-template-columns: repeat(6, minmax(0, 1fr)); } }
@container (min-width: 45rem) { .rail { grid-template-columns: repeat(12, minmax(0, 1fr)); } }

.fitting-room {
  display: grid;
  grid-template-columns: minmax(0, 1fr);
  gap: 1.25rem;
  align-items: start;
  padding-top: 1rem;
  border-top: 1px solid var(--border);
}

.advice { display: grid; gap: 1.1rem; }
h3 { font-family: var(--font-heading); font-size: 1.6rem; }

@container (min-width: 40rem) {
  .fitting-room { grid-template-columns: minmax(0, 2fr) minmax(0, 3.3fr); }
}

.preference { display: grid; gap: 0.4rem; font-size: 0.9rem; }
.preference .segmented { display: flex; }
.preference button { flex: auto; }

.verdict { display: grid; gap: 0.5rem; }
.verdict p { padding-left: 0.7rem; border-left: 2px solid var(--tape); font-size: 0.92rem; }

.headline {
  display: flex;
  gap: 0.9rem;
  align-items: center;
  margin-bottom: 0.6rem;
  font-family: var(--font-heading);
  font-size: 1.3rem;
  line-height: 1.15;
  text-wrap: balance;
}

.swing-tag {
  display: grid;
  flex: none;
  place-content: center;
  place-items: center;
  width: 6.4rem;
  height: 3.8rem;
  padding-left: 1.3rem;
  border-radius: 6px;
  background: radial-gradient(circle at 0.95rem 50%, var(--panel) 4px, transparent 5px), #7a3558;
  color: white;
  font-size: 2rem;
  font-weight: 700;
  line-height: 1;
  clip-path: polygon(0 30%, 18% 0, 100% 0, 100% 100%, 18% 100%, 0 70%);
  rotate: -5deg;
}

.swing-tag small { font-size: 0.95rem; }
.swing-tag.blank { background-color: var(--blank-tape); color: var(--muted-foreground); }

.surer {
  display: grid;
  gap: 0.4rem;
  justify-items: start;
  padding: 0.9rem;
  border: 1px dashed var(--figure-edge);
  border-radius: 10px;
  font-size: 0.9rem;
}
