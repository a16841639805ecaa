// The changes that can be tried on the selected cell.
import icons { Icon }
import page
import ../desk
import ../rules/extremes { Extremes }
import ../rules/grades { Grade }
import ../rules/phrases { name_each }
import ../rules/repair { suggest_repair }
import ../rules/sheet { Place, Sheet }
import ./scrolling { put_back }

// `grade` and `extremes` are none if the cell is published, or is still being checked.
pub view Remedy(sheet: Sheet, place: Place, grade: Grade?, extremes: Extremes?) {
  if not sheet.can_blank(place) {
    <p class="remedy">
      "It can't be blanked while “No blank is 0” is on, since readers would take it for at least 1."
    </p>
  } else if not sheet.is_blank(place) or desk.draft.added.has(place) {
    <Trial place={place}/>
  }
  if grade is some(:confidential(:exposed | :tight)) and extremes is some(found) {
    <Suggestion extremes={found}/>
  }
}

view Trial(place: Place) {
  var pressed_at: page.Rect? = none

  live is_added = desk.draft.added.has(place)

  // The verdict may gain or lose a warning, which would move the button from under the pointer.
  task stay_put {
    restart on @is_added

    if @pressed_at is some(was) { put_back(".remedy button", was) }
    @pressed_at = none
  }

  fn toggle() {
    @pressed_at = page.rect(".remedy button")
    desk.choose(place)
    if @is_added { desk.publish(place) } else { desk.blank_out([place]) }
  }

  <div class="remedy">
    <p>
      if @is_added { "You blanked this cell here." } else { "See what changes if it's hidden too." }
    </p>
    <button class="small" on.click={toggle()}>
      if @is_added { "Publish it again" } else { "Blank this cell" }
    </button>
  </div>
}

view Suggestion(extremes: Extremes) {
  live suggested = suggest_repair(extremes)

  fn accept(places: [Place]) {
    desk.choose(extremes.place)
    desk.blank_out(places)
  }

  repair = @suggested else return
  names = name_each(extremes.sheet, repair.places)

  <div class="remedy suggestion">
    <Icon name={icons.lightbulb}/>
    <p>"Blanking {names} too would widen it to "<b>{repair.bounds.text()}</b>"."</p>
    <button class="small" on.click={accept(repair.places)}>"Try it"</button>
  </div>
}
