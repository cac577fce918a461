h2 { font: 600 1.35rem var(--font-heading); overflow-wrap: anywhere; }
footer { flex-wrap: wrap; }
.extras { margin-inline-end: auto; }
