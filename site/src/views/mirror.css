.segmented { display: flex; margin-bottom: 0.5rem; }
.segmented button { flex: 1; }
.mirror :global([role="tablist"]) { gap: 0; }
.mirror :global([role="tab"]) { flex: 1; justify-content: center; min-width: 0; padding-inline: 0; }
s { text-decoration: line-through 2px #cf3a36; }
b { padding: 0.15rem 0.6rem; border-radius: 1rem; background: #7a3558; color: white; }
