details { padding-top: 0.5rem; border-top: 1px solid var(--border); border-bottom: 0; }
p { margin-block: 0.25rem 0.5rem; font-size: 0.85rem; }
details :global(:is(td, th)) { padding: 0.35rem 0.3rem; text-align: center; }
.cell { display: grid; justify-items: center; }
.tag { padding-inline: 0.45rem; font-size: 0.75rem; }

/* A tag shades from the tightest that it could be, which its cell has, to the loosest. */
.cell[data-feel] { --tightest-wash: var(--feel-wash); }

.cell[data-feel] .tag {
  border: 0;
  background: linear-gradient(90deg, var(--tightest-wash) 35%, var(--feel-wash) 65%);
  color: var(--foreground);
}
