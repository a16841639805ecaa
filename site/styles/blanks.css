/* How a blank is marked, in the table and wherever else it's shown or explained. */

/* The shades fade as well as change hue, so that they can be told apart without color. */
.shade-exposed { --shade: light-dark(#b3202c, #d1343f); --on-shade: #fff; --line: var(--shade) }
.shade-tight { --shade: light-dark(#f29a5c, #a5531c); --on-shade: light-dark(#3d1800, #fff); --line: #e67a30 }
.shade-narrow { --shade: light-dark(#fbdf94, #5e4d17); --on-shade: light-dark(#453200, #ffeeb8); --line: #d3a521 }
.shade-wide { --shade: light-dark(#d3ebe6, #1b3f3b); --on-shade: light-dark(#11443c, #c4eee6); --line: #55a79a }
.shade-open { --shade: light-dark(#efe7fa, #322748); --on-shade: light-dark(#46306f, #e0d2fa); --line: #a58fd1 }
.shade-cover { --shade: light-dark(#d4d4d4, #484848); --on-shade: light-dark(#303030, #ededed); --line: #909090 }

/* The eye marks an exposed blank. */
:is(button.cell, .swatch) svg { display: inline; width: 0.95em; height: 0.95em; margin-inline-end: 0.4em; vertical-align: -0.12em }

/* A dot marks each blank that was added here, and the verdict's note about them. */
.cell.added::before, .added-note::before { content: ""; display: inline-block; width: 6px; height: 6px; border-radius: 50%; background: currentColor }
.cell.added::before { position: absolute; top: 4px; left: 4px }
.added-note::before { margin: 0 0.4rem 2px 0 }
