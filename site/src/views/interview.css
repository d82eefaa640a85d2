/* It hangs from the top of the window, so that it doesn't jump as its height changes. */
.interview {
  display: grid;
  grid-template-columns: minmax(0, 1fr);
  gap: 0.75rem;
  width: min(44rem, 100vw - 1rem);
  max-width: none;
  max-height: 94dvh;
  margin-top: 3dvh;
  overflow-y: auto;
  background: var(--panel);
}

.interview > * { margin: 0; }
.top, .bottom { display: flex; gap: 0.75rem; align-items: center; justify-content: space-between; }

/*
 * Answers scroll under the buttons, unless that would leave them no room. The bar takes the place of
 * the dialog's padding, so that it catches a press wherever it hides an answer.
 */
@media (min-height: 10rem) {
  .interview:has(.bottom) { padding-bottom: 0; }

  .bottom {
    position: sticky;
    bottom: 0;
    margin-top: -0.4rem;
    padding-block: 0.4rem 1.5rem;
    background: var(--panel);
  }

  /* The arrow keys bring an answer out from under it. */
  .choice :focus-visible { scroll-margin-bottom: 6rem; }
}

.progress { margin-inline-start: auto; }
h2 { margin: 0; color: var(--primary-text); font-size: 1rem; }
h3 { outline: none; font-family: var(--font-heading); font-size: 1.5rem; line-height: 1.2; }

.styles { display: grid; grid-template-columns: repeat(4, minmax(0, 1fr)); --thumbnail: 5.5rem; }
.picked { display: flex; gap: 1rem; align-items: center; --thumbnail: 8rem; }
.sizes { display: grid; grid-template-columns: repeat(auto-fit, minmax(4rem, 1fr)); gap: 0.5rem; }
.sizes button { flex-direction: column; gap: 0; height: 3.5rem; font-size: 1.1rem; }

/* Each length keeps to one row, so that a phone shows all three. */
.length h4 { margin-bottom: 0.2rem; font-size: 0.9rem; }
.length .sizes { grid-template-columns: repeat(7, minmax(0, 1fr)); }
.length button { min-width: 0; padding-inline: 0; }

.question {
  display: grid;
  grid-template-columns: 9rem minmax(0, 1fr);
  gap: 1.25rem;
  align-items: center;
}

.choices { display: grid; gap: 0.35rem; }
.choices h3 { margin-bottom: 0.35rem; }

.choice {
  display: grid;
  grid-template-columns: auto 5rem 1fr;
  gap: 0 0.6rem;
  align-items: center;
  width: auto;
  padding: 0.6rem 0.75rem;
  border: 1px solid var(--border);
  border-radius: 10px;
  cursor: pointer;
}

.choice > * { grid-area: auto; margin: 0; }
.choice strong { color: var(--feel-text); }
.choice:hover { background: var(--paper); }
.choice:has(:checked) { border-color: var(--feel); background: var(--feel-wash); }

@media (max-width: 36rem) {
  .styles { grid-template-columns: repeat(3, minmax(0, 1fr)); --thumbnail: 4rem; }
  .picked:has(~ .length) { --thumbnail: 5rem; }
  .length .sizes { gap: 0.2rem; }
  .length button { height: 2.75rem; font-size: 0.95rem; }
  .length small { font-size: 0.65rem; }
  .question { grid-template-columns: 4rem minmax(0, 1fr); gap: 0.5rem; }
  .choice { grid-template-columns: auto 1fr; padding-block: 0.3rem; }
  .choice span { grid-column: 2; font-size: 0.8rem; }
  h3 { font-size: 1.2rem; }
}
