.timeline {
  --name-width: 10.5rem;
  --figure-width: 6.75rem;
  position: relative;
  min-width: 52rem;
  user-select: none;
}

.timeline section { padding-bottom: 0.5rem; }
.timeline section + section { border-top: 1px solid var(--rule); }
.timeline h2 { margin: 0; font-size: 1.1rem; }

.line {
  display: grid;
  grid-template-columns: var(--name-width) minmax(0, 1fr) var(--figure-width);
  align-items: center;
  min-height: 2.125rem;
  background: var(--paper);
}

header.line { min-height: 2.4rem; }

.line > .name {
  position: sticky;
  left: 0;
  z-index: 3;
  display: flex;
  align-items: center;
  align-self: stretch;
  gap: 0.4rem;
  padding: 0 0.4rem 0 0.75rem;
  background: inherit;
}

.name > .plain {
  display: flex;
  flex: 1;
  align-items: center;
  justify-content: start;
  gap: 0.4rem;
  min-width: 0;
  margin-left: -0.3rem;
  padding: 0.2rem 0.3rem;
  border-radius: 6px;
  cursor: pointer;
}

.name > .plain:hover, .name > [aria-current="true"] { background: var(--selected); }
.name > .plain > svg { margin-left: auto; }
.name svg { flex: none; color: var(--muted-foreground); transition: rotate 120ms; }
.name [aria-expanded="true"] { font-weight: 600; }
.name [aria-expanded="true"] svg { rotate: 90deg; }
.name span { overflow: hidden; text-overflow: ellipsis; white-space: nowrap; }

.figure {
  padding-right: 0.75rem;
  text-align: right;
  font-variant-numeric: tabular-nums;
  white-space: nowrap;
}

.mark { color: var(--muted-foreground); font-size: 0.7rem; font-style: italic; white-space: nowrap; }
.figure:has(.mark) { line-height: 1.1; }
.figure .mark { display: block; }
.name .badge { flex: none; }

header .figure, .legend { color: var(--muted-foreground); font-size: 0.75rem; }
.legend { display: flex; gap: 0.9rem; margin: 0; padding: 0; list-style: none; }
.legend li { display: flex; align-items: center; gap: 0.3rem; margin: 0; }
.legend i { width: 0.75rem; height: 0.75rem; border-radius: 3px; background: var(--fill); }

/* The ruler */

.ruler { position: sticky; top: 0; z-index: 5; padding: 0.6rem 0 0.2rem; }
.ruler select { width: 100%; min-width: 0; height: 1.9rem; min-height: 0; padding-block: 0; }

.sky {
  position: relative;
  height: 1.9rem;
  border-radius: 6px;
  color: white;
  background: linear-gradient(90deg, #1b2148 17%, #6d4a78 23%, #b5623f 28%, #3479ad 37%,
    #2f7cb8 50%, #3479ad 68%, #b5623f 79%, #6d4a78 84%, #1b2148 90%);
}

.hour {
  position: absolute;
  bottom: 0;
  padding: 0 0 0.15rem 0.25rem;
  border-left: 1px solid color-mix(in srgb, currentColor 40%, transparent);
  font-size: 0.7rem;
  line-height: 1.2;
}

.hour:first-of-type { border-color: transparent; }

.sky input {
  position: absolute;
  inset: 0 -8px;
  width: calc(100% + 16px);
  max-width: none;
  height: 100%;
  margin: 0;
  opacity: 0;
  cursor: ew-resize;
}

.sky:has(:focus-visible) { outline: 2px solid var(--ring); outline-offset: 2px; }

.knob {
  position: absolute;
  top: -0.35rem;
  padding: 0 0.4rem;
  border-radius: 0.6rem;
  color: #2b2000;
  background: #f7cf73;
  box-shadow: 0 1px 3px #0006;
  font-size: 0.72rem;
  font-weight: 700;
  translate: -50%;
  pointer-events: none;
}

.playhead {
  position: absolute;
  inset: 0 var(--figure-width) 0 var(--name-width);
  z-index: 2;
  pointer-events: none;
}

.playhead div {
  position: absolute;
  inset-block: 0;
  border-left: 1px solid var(--walk);
  opacity: 0.6;
}

/* Strips and their bars */

.strip {
  position: relative;
  height: 1.625rem;
  border-radius: 4px;
  background: linear-gradient(90deg, var(--rule) 1px, transparent 0) 0 0 / calc(100% / 12) 100%, var(--well);
}

.remark {
  margin: 0;
  padding: 0 0.6rem;
  overflow: hidden;
  color: var(--muted-foreground);
  font-size: 0.78rem;
  line-height: 1.625rem;
  text-overflow: ellipsis;
  white-space: nowrap;
}

.bar {
  position: absolute;
  inset-block: 0;
  container-type: inline-size;
  min-width: 2px;
  border-radius: 4px;
  background: var(--fill);
}

.bar.continues { border-start-end-radius: 0; border-end-end-radius: 0; }
.bar.continued { border-start-start-radius: 0; border-end-start-radius: 0; }
.bar.away.continues { border-inline-end: 0; }
.bar.away.continued { border-inline-start: 0; }
.bar.walk { inset-block: 28%; border-radius: 0; }

.caption {
  display: flex;
  align-items: center;
  gap: 0.25rem;
  height: 100%;
  padding: 0 0.35rem;
  overflow: hidden;
  font-size: 0.72rem;
  font-weight: 500;
  white-space: nowrap;
}

.caption svg { flex: none; opacity: 0.7; }

@container (width < 76px) { .caption svg { display: none; } }
@container (width < 50px) { .caption { justify-content: center; padding: 0; font-size: 0.65rem; } }
@container (width < 38px) { .caption { display: none; } }

.sleep { --fill: var(--sleep); }
.work { --fill: var(--work); }
.wander { --fill: var(--wander); }
.away { --fill: var(--away); border: 1px dashed var(--away-edge); }
.free { --fill: var(--free); }
.walk { --fill: repeating-linear-gradient(120deg, var(--walk) 0 2px, transparent 0 4px); }
.window { --fill: var(--window); }
.gap { --fill: var(--trouble); }
.excused .gap { --fill: color-mix(in srgb, var(--walk) 35%, var(--well)); }

/* A shop's hours and a player's wait are thin lines, beside the bars that they're compared with. */
.hours { --fill: var(--walk); }
.wait { --fill: repeating-linear-gradient(90deg, var(--walk) 0 2px, transparent 0 5px); }
.bar.hours { inset-block: auto -3px; height: 3px; }
.bar.wait { inset-block: 20%; background: var(--fill) center / 100% 2px no-repeat; }
.legend .hours, .legend .wait { width: 1.1rem; height: 2px; }

.strip.impossible { background: var(--destructive-soft); }
.strip.impossible .remark { color: var(--destructive); }

/* Half of a time would mislead, so a narrow bar leaves its times to its tooltip. */
@container (width < 80px) { .shop .caption, .window .caption { display: none; } }
