// The completed tables in which a blank reaches its two extremes.
import page
import ../rules/completion { Filling }
import ../rules/extremes { Extremes }
import ./cross_table { CrossTable }

const frames_to_settle = 4

pub view CompletedTables(extremes: Extremes) {
  <div class="completed-tables">
    if extremes.bounds.tightness() == :exposed {
      <Completed
        id="lowest"
        title="Smallest and largest"
        extremes={extremes}
        filling={extremes.lowest}
      />
    } else {
      upper_title = if extremes.bounds.high is none {
        "No largest, but for example"
      } else {
        "Largest"
      }
      <Completed id="lowest" title="Smallest" extremes={extremes} filling={extremes.lowest}/>
      <Completed id="highest" title={upper_title} extremes={extremes} filling={extremes.highest}/>
    }
    <p class="key">
      <span><i class="filled target"></i>"this blank"</span>
      if extremes.lowest != extremes.highest {
        <span><i class="filled moved"></i>"changes with it"</span>
      }
      <span><i class="filled"></i>"other blanks"</span>
      <span>"Every published cell and total is kept."</span>
    </p>
  </div>
}

view Completed(id: HtmlName, title: Str, extremes: Extremes, filling: Filling) {
  live target = extremes.place

  // A large table scrolls in its box, which follows the blank without moving the page.
  task follow_target {
    restart on @target

    await center_target(id, F64(@target.row) / F64(extremes.sheet.height()))
  }

  <figure class="completed">
    <figcaption>"{title}: "<b>{filling.at(@target).with_commas()}</b></figcaption>
    <CrossTable id={id} sheet={extremes.sheet} label="Completed table: {title}">
      view entry(place) {
        <span
          class="cell"
          class.filled={extremes.sheet.is_blank(place)}
          class.moved={extremes.lowest.at(place) != extremes.highest.at(place)}
          class.target={place == @target}
        >
          {filling.at(place).with_commas()}
        </span>
      }
    </CrossTable>
  </figure>
}

// Only the rows in view are drawn, so this first goes to about the right `depth`, from 0 to 1.
fn center_target(id: Str, depth: F64) {
  for _ in 0..frames_to_settle {
    _ = await Window.next_frame()
    box = page.rect("#{id}") else return
    table = page.rect("#{id} table") else return
    (x, y) = match page.rect("#{id} .target") {
      some(cell) => (cell.x + cell.width - table.x, cell.y - table.y)
      none => (0.0, table.height * depth)
    }

    Window.scroll(id, pixels(x - box.width * 0.9), pixels(y - box.height / 2.0))
  }
}

fn pixels(distance: F64) -> Int { distance.to_int_clamped(0, 1 << 30) }
