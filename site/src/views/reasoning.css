.reasoning {
  display: grid;
  gap: 0.4rem;
  padding-top: 0.75rem;
  border-top: 1px solid var(--border);
}

/* There's room for the conclusion, so that the buttons below don't move when it appears. */
p { min-height: 2lh; font-size: 0.9rem; }
strong { white-space: nowrap; }

@media (max-width: 36rem) { p { min-height: 3lh; } }

/* A small phone has no room for the tape, and the sentence says as much. */
@media (max-width: 36rem) and (max-height: 47rem) {
  .reasoning :global(.measurement) { display: none; }
}
