import ../rules/reading { how_to_mark_parts }

pub view Method(rules_out_zero: Bool) {
  <section class="method">
    <h2>"How the bounds are found"</h2>
    <p>
      "Think of each row as a reservoir that has to drain into the columns, and of each blank as a pipe. "
      "The least and the most that can flow through a pipe are that blank's bounds. "
      "Before a bound is shown, the page checks a completed table that reaches it, "
      "and that no table can go past it."
    </p>
    <h2>"What the verdict leaves out"</h2>
    <ul>
      <li>
        <b>"Other tables. "</b>"Another year or another breakdown can pin a blank that holds here."
      </li>
      <li>
        <b>"What readers know. "</b>
        if rules_out_zero {
          "Every blank is at least 1 here. Someone who knows of more businesses in that cell, "
        } else {
          "A blank may be 0 here. Someone who knows of a business in that cell, "
        }
        "or knows your rule for blanking, can narrow it further."
      </li>
      <li>
        <b>"Subtotals. "</b>
        "A line such as “Atlantic” is taken as an ordinary one, unless its parts are marked. "
        "If it adds up some of the others, it can give away a blank that holds here. "
        "To mark them, {how_to_mark_parts}."
      </li>
      <li><b>"Rounding. "</b>"Every published number is taken to be exact."</li>
    </ul>
    <p class="muted">"Your table stays in this tab. It isn't sent anywhere, or saved."</p>
  </section>
}
