.lanes {
  margin: 0.15rem 0 0.3rem;
  padding: 0.2rem 0;
  border-block: 1px solid var(--rule);
  outline: none;
  background: var(--well);
}

.lane { background: var(--well); }
.lane > .name { padding-left: 2.4rem; font-size: 0.8rem; }
.lane .strip { background-color: var(--paper); cursor: crosshair; }
.lane .remark { pointer-events: none; }
.lane.off .name { color: var(--muted-foreground); }
.person .strip { cursor: pointer; }

.lane .bar { box-shadow: inset 0 0 0 1px color-mix(in srgb, var(--foreground) 30%, transparent); }
.lane .away { box-shadow: none; }
.lane .block { min-height: 0; padding: 0; cursor: grab; }
.lane .block:hover { filter: brightness(1.05); }
.lane .caption { margin-inline: 0.25rem; }

/* An override whose condition is switched off is drawn faintly, since it isn't part of this day. */
.lane.off .block { background: color-mix(in srgb, var(--fill) 45%, var(--paper)); }

.lane .block[aria-pressed="true"], .lane .held {
  z-index: 1;
  box-shadow: 0 0 0 2px var(--foreground);
}

.dragged .block { opacity: 0; }
.dragged .bar { pointer-events: none; }
.lane .dragged { cursor: grabbing; }

.edge { position: absolute; inset-block: 0; width: min(9px, 30%); cursor: ew-resize; }
.edge.first { left: 0; }
.edge.last { right: 0; }

.edge::after {
  content: "";
  position: absolute;
  inset: 30% calc(50% - 1px);
  border-radius: 1px;
  background: currentColor;
  opacity: 0.25;
}

.edge:hover::after { opacity: 0.9; }
