aside {
  display: flex;
  flex-direction: column;
  gap: 0.6rem;
  width: clamp(21rem, 28vw, 32rem);
  padding: 0.6rem 1rem 1rem 0;
  overflow-y: auto;
}

.panel { flex: none; padding: 0.7rem 0.9rem; }
.panel > header { display: flex; align-items: center; justify-content: space-between; gap: 0.5rem; }
.panel h2 { margin: 0; font-size: 1.1rem; }

.problems ul { margin: 0; padding: 0; list-style: none; }

.problems li {
  display: flex;
  gap: 0.55rem;
  margin: 0;
  padding: 0.55rem 0;
  overflow-wrap: anywhere;
}

.problems li + li { border-top: 1px solid var(--rule); }
.problems li > svg { flex: none; margin-top: 0.15rem; color: var(--warning); }
.problems .grave > svg { color: var(--destructive); }
.problems h3 { margin: 0; font: inherit; font-weight: 600; }
.problems li small { color: inherit; font-size: 0.8rem; }
.problems li p { margin: 0; color: var(--muted-foreground); font-size: 0.8rem; }
.problems header small { display: grid; justify-items: end; line-height: 1.25; }

.set-aside { margin: 0; padding: 0; border: 0; border-top: 1px solid var(--rule); border-radius: 0; }
.set-aside summary { padding: 0.55rem 0 0; color: var(--muted-foreground); }
.problems .set-aside li > svg { color: var(--muted-foreground); }

.when { display: flex; flex-wrap: wrap; gap: 0.25rem; margin-top: 0.3rem; font-size: 0.75rem; }

.when button {
  height: auto;
  min-height: 1.5rem;
  padding: 0 0.55rem;
  border: 1px solid var(--rule);
  border-radius: 0.75rem;
  background: var(--well);
  font-size: inherit;
  white-space: normal;
}

.when .more { border-style: dashed; background: none; }

.when button:hover, .when [aria-current="true"] {
  border-color: var(--primary-text);
  color: var(--primary-text);
}

/* It sticks, so that it's in sight however far the problems have been scrolled. It leaves room for
   them too. */
.editor {
  position: sticky;
  top: 0;
  z-index: 1;
  display: grid;
  grid-template-columns: minmax(0, 1fr);
  grid-auto-rows: max-content;
  gap: 0.65rem;
  max-height: 70dvh;
  overflow-y: auto;
  border-color: var(--primary-text);
}

.editor > header { gap: 0.15rem; }
.editor h2 { overflow-wrap: anywhere; }
.editor p { margin: 0; font-size: 0.8rem; }
.editor .segmented { display: flex; width: 100%; }
.editor .segmented button { flex: 1 1 auto; gap: 0.25rem; padding-inline: 0.2rem; }
.editor :is(select, input:not([type="checkbox"])) { min-width: 0; }

.editor :is(.times, .pair) {
  display: grid;
  grid-template-columns: 1fr 1fr;
  align-items: end;
  gap: 0.5rem;
}

.editor :is(.times, .pair) > * { min-width: 0; margin: 0; }
.editor :is(.times, .pair) :is(input, select) { width: 100%; }
.editor .times { grid-template-columns: 1fr 1fr auto; }
.times button { align-self: end; }
.times p { grid-column: 1 / -1; }
.cast { display: grid; gap: 0.35rem; }

.editor fieldset { min-width: 0; margin: 0; padding: 0; border: 0; }
.editor legend { margin-bottom: 0.25rem; padding: 0; font-size: inherit; font-weight: 500; }
.offer { display: grid; grid-template-columns: repeat(3, minmax(0, 1fr)); gap: 0.35rem; }
.offer label { grid-template-columns: minmax(0, 1fr); gap: 0.1rem; margin: 0; font-size: 0.8rem; }
.offer span { overflow: hidden; font-weight: 400; text-overflow: ellipsis; white-space: nowrap; }
.offer select { width: 100%; font-size: inherit; }
.editor .wait-limit { display: grid; grid-template-columns: auto minmax(0, 1fr); align-items: center; }
.closings { display: flex; flex-flow: row wrap; gap: 0.25rem 0.9rem; }
.closings label { margin: 0; overflow-wrap: anywhere; }

.walks { columns: 2; }
.facts { max-height: 7.5rem; overflow-y: auto; }

.walks, .facts {
  margin: 0;
  padding: 0;
  color: var(--muted-foreground);
  font-size: 0.8rem;
  list-style: none;
}

:is(.walks, .facts) li { margin: 0; }
.walks b { color: var(--foreground); font-weight: 500; }

.condition { display: grid; flex: 1; grid-template-columns: minmax(0, 1fr) auto auto; gap: 0.4rem; }

dialog.conditions-dialog { width: 38rem; max-width: calc(100vw - 2rem); }
.add-condition { margin-top: 0.6rem; }
.conditions-dialog > .muted { margin: 0.6rem 0 0; }
.day-rules { padding-top: 0.9rem; border-top: 1px solid var(--rule); }
.day-rules h3 { margin: 0; font-size: 1.05rem; }
.day-rules p { margin: 0.2rem 0 0; }
.day-rules ul { margin: 0.4rem 0; padding: 0; outline: none; list-style: none; }
.day-rules li { display: flex; align-items: center; justify-content: space-between; margin: 0; }
.day-rules li span { overflow-wrap: anywhere; }
.day-rules form { display: flex; flex-flow: row wrap; gap: 0.4rem; }
.day-rules select { flex: 1 1 7rem; width: 0; }

dialog.help { width: 68rem; max-width: calc(100vw - 2rem); --column-width: 17rem; }
.help h2 { outline: none; font-size: 1.4rem; }
.help h3 { margin: 0.9rem 0 0.2rem; font-size: 1.05rem; }
.help h3:first-child { margin-top: 0; }
.help p { margin: 0 0 0.4rem; }
