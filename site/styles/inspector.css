.inspector > header { display: flex; flex-wrap: wrap; align-items: center; gap: 0.2rem 0.6rem; scroll-margin-block: 1rem 30vh }
.inspector > header p { flex-basis: 100% }

.tag {
  padding: 0.1rem 0.6rem;
  border-radius: 1rem;
  background: var(--shade);
  color: var(--on-shade);
  font-size: 0.8125rem;
  font-weight: 600;
}

.completed-tables { display: grid; grid-template-columns: minmax(0, 1fr); gap: 0.8rem }
.completed { margin: 0 }
.completed figcaption { margin: 0; color: var(--primary-text); font-size: 0.9375rem; font-weight: 600 }
.completed .cross-table, .completed .cross-table th { font-size: 0.75rem }
.completed .cross-table td { padding-block: 1px }
.completed .cell { padding-block: 0; line-height: 1.45 }

@media screen {
  .completed .cross-table { max-height: 22rem }
}

.filled { background: var(--accent) }
.filled.moved { background: light-dark(#cde0f7, #21405f); font-weight: 600 }
.filled.target { background: var(--primary-text); color: var(--card); font-weight: 700 }

.key { display: flex; flex-wrap: wrap; gap: 0.2rem 0.9rem; color: var(--muted-foreground); font-size: 0.75rem }
.key i { display: inline-block; width: 1em; height: 1em; margin-inline-end: 0.35em; border-radius: 3px; vertical-align: -0.15em }

.remedy { display: flex; align-items: center; gap: 0.6rem; padding: 0.5rem 0.6rem 0.5rem 0.75rem; border-radius: var(--radius); background: var(--secondary) }
.remedy p { flex: 1 }
.remedy :is(svg, button, b) { flex: none; white-space: nowrap }
.remedy.suggestion { background: var(--selected) }
.remedy button { border: 1px solid var(--input); background: var(--card) }
