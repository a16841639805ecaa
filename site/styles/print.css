@media screen {
  .paper-only { display: none }
}

@media print {
  /* Browsers leave backgrounds out unless they're told that these mean something. */
  .cell, .swatch, .tag, .key i, .added-note, .verdict .warning { print-color-adjust: exact; transition: none }
  .added-note { flex-basis: 100% }
  .completed figcaption { break-after: avoid }

  /* The marks that matter most are dark lines, which need no color and no background. */
  :is(.cell, .swatch, .tag).shade-exposed { --shade: #ffdcdc; --on-shade: #000; border: 3px solid #7a0f18; font-weight: 700 }
  .cell.shade-exposed, .swatch.shade-exposed { padding-block: 0.1rem }
  .shade-exposed svg { stroke-width: 3 }
  .filled.target { background: none; color: #000; outline-offset: -2px }
  .filled.target, button.cell[aria-pressed="true"] { outline: 2px dashed #000 }

  /* Paper doesn't scroll, so many columns have their names on their sides. */
  .cross-table:has(th:nth-child(10)) { font-size: 0.75rem }
  .cross-table:has(th:nth-child(10)) th > * { max-height: 14em; margin-left: auto; writing-mode: sideways-lr; text-align: start }
  .cross-table:has(th:nth-child(10)) :is(th, .cell) { padding-inline: 0.2rem }
}
