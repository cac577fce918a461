@import "stet/look";

@palette { color: #1f5c54; gray: warm }

/* The page borrows from a library's desk: cream cards, ruled lines and date stamps. */
:root {
  --font-heading: "Iowan Old Style", "Palatino Linotype", Palatino, Charter, Georgia, serif;
  --font-stamp: ui-monospace, "SF Mono", Menlo, Consolas, "DejaVu Sans Mono", monospace;
  --radius: 8px;
  --background: light-dark(#f7f3ea, #191816);
  --card: light-dark(#fffdf8, #22211e);
  --rule: light-dark(#ece6d8, #32302b);
  --closed: light-dark(#5c4a1e12, #ffffff0d);
  --hatching: repeating-linear-gradient(135deg, var(--closed) 0 5px, transparent 5px 9px);
  --late: light-dark(#b3261e, #ff9c92);
  --moved: light-dark(#8a5a00, #e5b866);
  --by-hand: light-dark(#5b3fa8, #c3b0ff);
  --tint: var(--primary-text);
  --sheet-padding: 1.25rem;
}

/* The events' colors, which src/views/tints.stet gives out. */
.tint-0 { --tint: light-dark(#1f6b60, #6fcfbf); }
.tint-1 { --tint: light-dark(#2d5fa8, #8fb8f5); }
.tint-2 { --tint: light-dark(#9c3d73, #f0a0cc); }
.tint-3 { --tint: light-dark(#5c6b14, #bfd06a); }
.tint-4 { --tint: light-dark(#a04b17, #f2a878); }
.tint-5 { --tint: light-dark(#12667f, #78cbe5); }

main.flow { display: grid; grid-template-columns: minmax(0, 1fr); align-content: start; gap: 1.25rem; max-width: 78rem; }
h1 { font-size: 1.85rem; font-weight: 600; overflow-wrap: anywhere; }
.brand { min-width: 0; font: 600 1.15rem var(--font-heading); }
.brand span { max-width: min(20rem, 100vw - 13rem); overflow: hidden; text-overflow: ellipsis; white-space: nowrap; }
.series-chooser { min-width: 0; font: inherit; }
.brand .series-chooser span { max-width: min(20rem, 100vw - 13rem); }
.series-choices { max-width: min(26rem, 100vw - 1rem); font: 1rem/1.3 var(--font-sans); }
.series-choices [role=option] { height: auto; padding-block: 0.5rem; white-space: normal; overflow-wrap: anywhere; }
.series-choices [role=option]::after { flex: none; }
.shell > header .tools { flex-wrap: nowrap; }

main.flow > * { margin-block: 0; }

.sheet { border: 1px solid var(--border); border-radius: var(--radius); background: var(--card); }
.sheet > header {
  display: flex;
  flex-wrap: wrap;
  align-items: center;
  justify-content: space-between;
  gap: 0.75rem;
  margin: 0;
  padding: var(--sheet-padding);
}

.panel { display: grid; gap: 0.75rem; margin: 0; padding: var(--sheet-padding); border: 0; }
.panel + .panel { border-top: 1px solid var(--rule); }
.panel > * { margin: 0; }
.panel > button { justify-self: start; }
:is(.panel, dialog, .empty) h2 { font: 600 1.35rem var(--font-heading); overflow-wrap: anywhere; }

dialog { overflow-wrap: anywhere; }

/* A task, in the week or on a checklist. */
.task .about { display: flex; align-items: start; gap: 0.625rem; padding-block: 0.5rem; }
.task .about > div { min-width: 0; overflow-wrap: anywhere; }
.task input[type=checkbox] { flex: none; margin-top: 0.15rem; --primary: var(--tint); }
.task { position: relative; }
.task:hover { background: color-mix(in oklab, var(--tint) 5%, transparent); }
.task :is(input, a) { position: relative; z-index: 2; }

/* A near miss on the checkbox still ticks it, and a click anywhere else opens the task. */
.task input[type=checkbox]::after { content: ""; position: absolute; inset: -0.6rem; }
.task .title::after { content: ""; position: absolute; inset: 0; z-index: 1; }
.task .title { position: static; display: block; padding: 0; background: none; font-weight: 500; text-align: start; }
.task:is(.done, .skipped, .added_after) .title { color: var(--muted-foreground); font-weight: 400; }
.task.done .title { text-decoration: line-through; text-decoration-color: var(--tint); }
.task.skipped .title { font-style: italic; }

.remarks { display: flex; flex-wrap: wrap; gap: 0 0.75rem; }
.remark { min-width: 0; color: var(--muted-foreground); font-size: 0.8125rem; }
.remark svg { display: inline; width: 0.95em; height: 0.95em; margin-inline-end: 0.25em; vertical-align: -0.12em; }
.remark.late { color: var(--late); font-weight: 600; }
.remark.moved { color: var(--moved); }
.remark.by-hand { color: var(--by-hand); }
.remark.note { flex-basis: 100%; font-style: italic; white-space: pre-line; }

.stamp {
  display: inline-flex;
  align-items: center;
  justify-self: end;
  gap: 0.3em;
  padding: 0.15em 0.5em;
  border: 1.5px solid;
  border-radius: 4px;
  color: var(--tint);
  font: 600 0.75rem/1.5 var(--font-stamp);
  text-transform: uppercase;
  white-space: nowrap;
}

.stamp svg { width: 1em; height: 1em; }
.stamp:has(svg) { color: var(--by-hand); }
.stamp.overdue { color: var(--late); rotate: -2deg; }
.stamp:is(.done, .skipped, .added_after) { border-color: transparent; color: var(--muted-foreground); font-weight: 400; }
.stamp.skipped { text-decoration: line-through; }

@media (max-width: 40rem) {
  :root { --sheet-padding: 0.75rem; }
  h1 { font-size: 1.5rem; }
  .brand.several > svg { display: none; }
  .series-chooser { font-size: 1rem; }
}

@media print {
  /* The open series may not be the one that's printed, which its heading names. */
  .shell > header:has(.several) { display: none; }
  .tools, .sheet > header button { display: none; }
  .sheet { border: 0; print-color-adjust: exact; }
  .task { break-inside: avoid; }
}
