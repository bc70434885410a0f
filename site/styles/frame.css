body { background: var(--desk); }

.app {
  display: grid;
  grid-template: auto minmax(0, 1fr) / minmax(0, 1fr) auto;
  height: 100dvh;
}

.masthead {
  grid-column: 1 / -1;
  display: flex;
  align-items: center;
  gap: 0.25rem;
  min-height: 3.25rem;
  padding: 0 1rem;
  color: #f6efdd;
  background: #20332f;
}

.masthead h1 {
  display: flex;
  align-items: center;
  gap: 0.5rem;
  margin: 0 0.75rem 0 0;
  font-size: 1.4rem;
}

.masthead > p { margin: 0 0 0 0.75rem; font-size: 0.82rem; opacity: 0.75; }
.masthead .town { flex: 0 1 auto; min-width: 0; }
.masthead .town span { overflow: hidden; text-overflow: ellipsis; white-space: nowrap; }
.masthead h1 svg { color: #f0be5a; }
.masthead > button { color: inherit; }
.masthead > button:is(:hover, [aria-expanded="true"]) { background: #ffffff22; }

main {
  display: flex;
  flex-direction: column;
  gap: 0.6rem;
  min-width: 0;
  padding: 0.6rem 1rem 1rem;
}

.toolbar, .conditions {
  display: flex;
  flex-wrap: wrap;
  align-items: center;
  gap: 0.4rem;
}

.toolbar { justify-content: space-between; }
.conditions > span { margin-right: 0.2rem; }
.toggle { border-radius: 1rem; background: var(--paper); }

.toggle[aria-pressed="true"] {
  color: var(--primary-foreground);
  background: var(--primary);
  border-color: var(--primary);
}

.broken-rule { display: flex; align-items: center; gap: 0.5rem; margin: 0; padding-block: 0.4rem; }
.broken-rule svg { flex: none; }

.board, .panel {
  background: var(--paper);
  border: 1px solid var(--rule);
  border-radius: 10px;
}

.board { min-height: 0; margin: 0; padding: 0; overflow: auto; }

.token {
  display: inline-grid;
  flex: none;
  place-items: center;
  width: 1.35rem;
  height: 1.35rem;
  border-radius: 50%;
  color: white;
  font-size: 0.7rem;
  font-weight: 700;
}
