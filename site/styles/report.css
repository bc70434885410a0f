.report section { padding: 0.9rem 1rem; }
.report :is(section, .proviso) + section { border-top: 1px solid var(--rule); }
.report .proviso { margin: 0; padding: 0.6rem 1rem; color: var(--muted-foreground); }

.report header {
  display: flex;
  flex-wrap: wrap;
  align-items: center;
  justify-content: space-between;
  gap: 0.5rem;
  margin-bottom: 0.5rem;
}

.report h2 { margin: 0; font-size: 1.25rem; }
.report hgroup { margin-right: auto; }
.report hgroup p { margin: 0; }
.report td { font-size: 0.8rem; }
.report .link { color: inherit; font: inherit; text-align: left; white-space: normal; }
.report .day { display: flex; flex-wrap: wrap; align-items: baseline; gap: 0 0.5rem; }
.day .link { max-width: 100%; }
.report .strip { width: 100%; min-width: 11rem; }
.report .scale { position: relative; height: 1rem; }

@media (width > 40rem) {
  .report table { table-layout: fixed; width: 100%; }
  .report td { height: auto; padding-block: 0.25rem; white-space: normal; }
  .report th:nth-child(1) { width: 22%; }
  .report th:nth-child(3) { width: 20%; }
  .report th:nth-child(4) { width: 8rem; }
}
