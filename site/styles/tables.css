.page .data-table tr { --row-background: var(--card) }
.page .data-table th { background: var(--card) }

/* What scrolls under the pinned lines would show again in any padding. */
.cross-table { margin-inline: 0; padding-inline: 0; font-variant-numeric: tabular-nums; scrollbar-gutter: auto }

/* A column is as wide as it needs to be, since a number that's cut off would mislead. */
.cross-table table { table-layout: auto; width: 100%; min-width: 0; font-size: inherit }
.cross-table :is(th, td) { height: auto; max-width: none; overflow: visible; white-space: normal }
.cross-table th { padding: 0.3rem 0.65rem 0.3rem 0.3rem; vertical-align: bottom; line-height: 1.2 }
.cross-table td { padding: 2px }
.cross-table td:first-child { padding-inline: 0.25rem 0.5rem; line-height: 1.15 }
.cross-table td:first-child span { display: block; width: max-content; max-width: min(13em, 23vw); overflow-wrap: anywhere }
.cross-table :is(.subtotal, .subtotal td) { background: var(--subtotal); font-weight: 700 }
.cross-table :is(td:last-child, .totals td) { background: var(--secondary); font-weight: 600 }

/* A part has a rule beside it for each subtotal that it's under. */
.row-name {
  padding-inline-start: calc(var(--depth) * 0.85em);
  background: repeating-linear-gradient(to right, transparent 0 0.2em, var(--input) 0 calc(0.2em + 1px), transparent 0 0.85em)
    0 0 / calc(var(--depth) * 0.85em) 100% no-repeat;
}
.part-of { display: block; color: var(--muted-foreground); font-size: 0.8em; font-weight: 400 }
.row-name .part-of { width: max-content; max-width: min(16em, 23vw); overflow-wrap: anywhere }
.row-name.evident { position: relative }
.row-name.evident .part-of { position: absolute; width: 1px; height: 1px; overflow: hidden; clip-path: inset(50%) }

@media screen {
  .cross-table { max-height: max(72vh, 30rem) }

  /* Names stay in view, so each has only a few lines. That leaves room for three rows in any box. */
  .cross-table :is(.words, .part-of) { display: -webkit-box; -webkit-box-orient: vertical; -webkit-line-clamp: var(--lines); overflow-y: clip }
  .cross-table th { --lines: 4 }
  .cross-table td, .cross-table th .part-of { --lines: 3 }
  .cross-table td .part-of, .completed td .words:not(:only-child) { --lines: 2 }
  .cross-table th > * { max-width: 13em; margin-inline-start: auto; overflow-wrap: break-word }
  .cross-table th .name { display: block; min-width: min(var(--letters) * 0.2em, 13em) }
}

/* A narrow screen has no room for the totals to stay in view as well as the names. */
@media screen and (min-width: 64rem) {
  .cross-table { max-height: max(100vh - 17.5rem, 30rem) }
  .cross-table :is(th, td):last-child { position: sticky; right: 0; border-inline-start: 1px solid var(--border) }
  .cross-table td:last-child { z-index: 1 }
  .cross-table th:last-child { z-index: 3 }
  .cross-table .totals { position: sticky; bottom: 0; z-index: 2; box-shadow: 0 -1px var(--border) }
}

.cell { display: block; width: 100%; padding: 0.3rem 0.55rem; border-radius: 5px; text-align: end; white-space: nowrap }
.cell.blank { background: var(--shade); color: var(--on-shade); font-weight: 600 }

button.cell { position: relative; min-height: 0; cursor: pointer; scroll-margin: 3rem 1rem 1rem 12rem }
button.cell:hover { box-shadow: inset 0 0 0 1px var(--input) }
button.cell[aria-pressed="true"] { outline: 2px solid var(--foreground); outline-offset: 0; box-shadow: inset 0 0 0 1px var(--card) }
.cross-table td:has(.marked) { box-shadow: inset 0 0 0 100px light-dark(#3d7fd124, #6aa7f030) }

@media (max-width: 34rem) {
  .cross-table, .cross-table th { font-size: 0.75rem }
  .cross-table th, .cell { padding-inline: 0.3rem }
}
