.scale { position: relative; height: 1.75rem; }

.scale span {
  position: absolute;
  bottom: 0;
  padding: 0.15rem 0.45rem;
  translate: -50%;
  color: var(--muted-foreground);
  font-size: 0.75rem;
  white-space: nowrap;
}

.scale .event { border-radius: 4px; background: var(--tint); color: var(--card); font-weight: 600; }

.backdrop { position: absolute; inset-block: 0; right: var(--track-end); width: var(--track); pointer-events: none; }
.backdrop span { position: absolute; inset-block: 0; translate: -50%; }
.closed { background: var(--closed); }
.today { border-left: 1px dashed var(--late); }

.today b {
  position: absolute;
  top: 100%;
  translate: -50%;
  color: var(--late);
  font-size: 0.75rem;
}

.thread { position: relative; align-self: stretch; }

/* The extra pixel carries a thread across the rule between two rows. */
svg { position: absolute; top: -1px; width: 100%; height: calc(100% + 1px); overflow: visible; }

line { stroke: color-mix(in oklab, var(--tint) 50%, var(--card)); stroke-width: 1.5; }
.night { stroke: var(--tint); stroke-width: 2.5; }
.bead { fill: var(--card); stroke: var(--tint); stroke-width: 2; }
.landing { fill: var(--moved); }

.by-hand .arm, .skipped .arm { stroke-dasharray: 2 4; }
.by-hand .bead { stroke: var(--by-hand); }
.done .bead { fill: var(--tint); }
.overdue .bead { stroke: var(--late); }
.skipped .bead, .added_after .bead { stroke: var(--border); }

@media (max-width: 52rem) { .scale, .backdrop, .thread { display: none; } }
