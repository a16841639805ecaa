@import "stet/look";
@import "./styles/frame.css";
@import "./styles/verdict.css";
@import "./styles/tables.css";
@import "./styles/blanks.css";
@import "./styles/legend.css";
@import "./styles/blank_list.css";
@import "./styles/inspector.css";
@import "./styles/reasons.css";
@import "./styles/network.css";
@import "./styles/print.css";

@palette { color: #24507a; gray: warm }

:root {
  --radius: 8px;
  --font-heading: "Iowan Old Style", Charter, Georgia, "Liberation Serif", serif;
  --subtotal: light-dark(#f6f1e4, #26231c);
  --paper: light-dark(#f7f4ee, #151412);
}
