footer { flex-wrap: wrap; }
.extras { margin-inline-end: auto; }
