@import "stet/look";
@import "./styles/frame.css";
@import "./styles/tables.css";
@import "./styles/inspector.css";
@import "./styles/reasons.css";
@import "./styles/network.css";
@import "./styles/print.css";

@palette { color: #24507a; gray: warm }

:root {
  --radius: 8px;
  --font-heading: "Iowan Old Style", Charter, Georgia, "Liberation Serif", serif;
  --subtotal: light-dark(#f6f1e4, #26231c);
  --paper: light-dark(#f7f4ee, #151412);
}

/* The shades fade as well as change hue, so that they can be told apart without color. */
.shade-exposed { --shade: light-dark(#b3202c, #d1343f); --on-shade: #fff; --line: var(--shade) }
.shade-tight { --shade: light-dark(#f29a5c, #a5531c); --on-shade: light-dark(#3d1800, #fff); --line: #e67a30 }
.shade-narrow { --shade: light-dark(#fbdf94, #5e4d17); --on-shade: light-dark(#453200, #ffeeb8); --line: #d3a521 }
.shade-wide { --shade: light-dark(#d3ebe6, #1b3f3b); --on-shade: light-dark(#11443c, #c4eee6); --line: #55a79a }
.shade-open { --shade: light-dark(#efe7fa, #322748); --on-shade: light-dark(#46306f, #e0d2fa); --line: #a58fd1 }
.shade-cover { --shade: light-dark(#d4d4d4, #484848); --on-shade: light-dark(#303030, #ededed); --line: #909090 }
