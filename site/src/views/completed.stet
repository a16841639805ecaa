// The completed tables in which a blank reaches its two extremes.
import ../rules/completion { Filling }
import ../rules/extremes { Extremes }
import ./cross_table { CrossTable }

pub view CompletedTables(extremes: Extremes) {
  <div class="completed-tables">
    if extremes.bounds.tightness() == :exposed {
      <Completed
        id="lowest"
        title="Smallest and largest"
        extremes={extremes}
        filling={extremes.lowest}
      />
    } else {
      upper_title = if extremes.bounds.high is none {
        "No largest, but for example"
      } else {
        "Largest"
      }
      <Completed id="lowest" title="Smallest" extremes={extremes} filling={extremes.lowest}/>
      <Completed id="highest" title={upper_title} extremes={extremes} filling={extremes.highest}/>
    }
    <p class="key">
      <span><i class="filled target"></i>"this blank"</span>
      if extremes.lowest != extremes.highest {
        <span><i class="filled moved"></i>"changes with it"</span>
      }
      <span><i class="filled"></i>"other blanks"</span>
      <span>
        "Every published cell{if extremes.sheet.subtotal_count() > 0 { ", subtotal" } else { "" }} and total is kept."
      </span>
    </p>
  </div>
}

view Completed(id: HtmlName, title: Str, extremes: Extremes, filling: Filling) {
  <figure class="completed">
    <figcaption>
      "{title}: "<b>{filling.at(extremes.place).with_commas()}</b>
      <span class="paper-only">" in “{extremes.sheet.name_of(extremes.place)}”"</span>
    </figcaption>
    <CrossTable
      id={id}
      sheet={extremes.sheet}
      label="Completed table: {title}"
      target={extremes.place}
    >
      view entry(place) {
        <span
          class="cell"
          class.filled={extremes.sheet.is_blank(place)}
          class.moved={extremes.lowest.at(place) != extremes.highest.at(place)}
          class.target={place == extremes.place}
        >
          {filling.at(place).with_commas()}
        </span>
      }
    </CrossTable>
  </figure>
}
