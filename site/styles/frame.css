html, body { background: var(--paper) }

.page { max-width: 90rem; margin-inline: auto; padding: 1.1rem clamp(0.75rem, 2.5vw, 2rem) 2.5rem }
.page main { display: grid; grid-template-columns: minmax(0, 1fr); gap: 1rem; padding: 0 }
.page :is(h1, h2, h3, p) { margin: 0 }
.page h2 { font-family: var(--font-heading) }

[role="tooltip"] { overflow-wrap: anywhere }

.masthead { display: flex; flex-wrap: wrap; align-items: center; gap: 0.75rem 0.9rem; margin-bottom: 1rem }
.masthead hgroup { flex: 1 1 14rem }
.masthead h1 { font-size: 1.75rem; line-height: 1.1 }
.masthead p { color: var(--muted-foreground) }

.logo {
  display: grid;
  place-items: center;
  width: 2.9rem;
  height: 2.9rem;
  padding-bottom: 0.3rem;
  border-radius: var(--radius);
  background: var(--foreground);
  color: var(--paper);
  font: italic 700 2.1rem/1 var(--font-heading);
}

.workbench { display: grid; grid-template-columns: minmax(0, 1fr); gap: 1rem; align-items: start }
.workbench > section {
  display: grid;
  grid-template-columns: minmax(0, 1fr);
  gap: 0.8rem;
  padding: 1rem;
  border: 1px solid var(--border);
  border-radius: var(--radius);
  background: var(--card);
}
.workbench h2 { font-size: 1.25rem; overflow-wrap: anywhere }

.panel-header { display: flex; flex-wrap: wrap; align-items: center; gap: 0.2rem }
.panel-header h2 { flex: 1 1 12rem }
.zero-switch { padding-inline-end: 0.75rem; white-space: nowrap }
.panel-header p { flex-basis: 100%; color: var(--muted-foreground); font-size: 0.8125rem }

.workbench > .method { border-color: transparent; background: none }
.method ul { margin: 0 }

@media (max-width: 34rem) {
  .published .panel-header h2, .zero-switch { flex-basis: 100% }
}

@media screen and (min-width: 64rem) {
  .published { position: sticky; top: 1rem }
  .workbench { grid-template-columns: minmax(0, 8fr) minmax(0, 7fr) }
}

dialog.editor { width: min(52rem, 100vw - 1.5rem); max-width: none }
.editor form { max-width: none }
.editor h2 { font-family: var(--font-heading); font-size: 1.35rem }
.editor textarea { width: 100%; height: min(35vh, 22rem); field-sizing: fixed; overflow: auto; font: 0.8125rem/1.5 ui-monospace, monospace; white-space: pre; tab-size: 14 }
.editor .preview { min-height: 2.8em; overflow-wrap: anywhere }
.editor p.muted { margin-block: 0 }
.editor .marking :is(p, ul, li) { margin-block: 0 }
