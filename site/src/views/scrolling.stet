// Keeps what the analyst is working on in view.
import page

const frames_to_settle = 4

// Scrolls a large table's box to the cell that has the class `target`, without moving the page.
// Only the rows in view are drawn, so this may first go to about the right `depth`, from 0 to 1.
pub fn reveal_target(id: Str, depth: F64) {
  for _ in 0..frames_to_settle {
    _ = await Window.next_frame()
    box = page.rect("#{id}") else return
    table = page.rect("#{id} table") else return
    corner = page.rect("#{id} th") else return
    grand_total = page.rect("#{id} .totals td:last-child") else return
    cell = page.rect("#{id} .target") else {
      Window.scroll(id, 0, pixels(table.height * depth - box.height / 2.0))
      continue
    }

    // The names, and on a wide screen the totals, stay in place and cover what scrolls under them.
    across = shift(cell.x, cell.width, corner.x + corner.width, grand_total.x, box.x + box.width)
    down = shift(cell.y, cell.height, corner.y + corner.height, grand_total.y, box.y + box.height)
    if across == 0.0 and down == 0.0 { return }
    Window.scroll(id, pixels(box.x - table.x + across), pixels(box.y - table.y + down))
  }
}

// How far to scroll along one axis to put a cell in the middle, or 0 if it's in view already.
fn shift(start: F64, size: F64, names_end: F64, totals_start: F64, box_end: F64) -> F64 {
  end = if start < totals_start { min(totals_start, box_end) } else { box_end }
  if names_end <= start <= end - size { 0.0 } else { start - (names_end + end - size) / 2.0 }
}

// Scrolls the page so that an element is back where it was.
pub fn put_back(selector: Str, was: page.Rect) {
  (some(now), some(whole)) = (page.rect(selector), page.rect("html")) else return
  if now.y != was.y { Window.scroll("html", 0, pixels(now.y - was.y - whole.y)) }
}

fn pixels(distance: F64) -> Int { distance.to_int_clamped(0, 1 << 30) }
