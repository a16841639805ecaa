// Scrolls a large table's box to the cell that has the class `target`, without moving the page.
import page

const frames_to_settle = 4

// Only the rows in view are drawn, so this may first go to about the right `depth`, from 0 to 1.
pub fn reveal_target(id: Str, depth: F64) {
  for _ in 0..frames_to_settle {
    _ = await Window.next_frame()
    box = page.rect("#{id}") else return
    table = page.rect("#{id} table") else return
    corner = page.rect("#{id} th") else return
    cell = page.rect("#{id} .target") else {
      Window.scroll(id, 0, pixels(table.height * depth - box.height / 2.0))
      continue
    }

    // The names stay in place along the top and the left, and cover what scrolls under them.
    is_in_view = corner.x + corner.width <= cell.x <= box.x + box.width - cell.width
      and corner.y + corner.height <= cell.y <= box.y + box.height - cell.height
    if is_in_view { return }

    left = cell.x - table.x - (corner.width + box.width - cell.width) / 2.0
    Window.scroll(id, pixels(left), pixels(cell.y - table.y - box.height / 2.0))
  }
}

fn pixels(distance: F64) -> Int { distance.to_int_clamped(0, 1 << 30) }
