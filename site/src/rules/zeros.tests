import random
import ./helpers { at, x }
import ./marks { without_dots }
import ./reading { read_table }
import ./sheet { Count }

fn with_rows(names: List<Text>) -> Sheet {
  read_table("Geo,A,Total\n" + names.map(name => "{name},x,x\n").join("") + "Total,x,x").sheet
}

test "a line is followed when it's given dots" {
  (before, after) = (with_rows(["NS", "NB"]), with_rows(["East", ".NS", ".NB"]))
  expect Zeros { places: [at(0, 0)] }.after_edit(before, after).places == [at(1, 0)]
}

test "parts with the same name are followed by their subtotals" {
  before = with_rows(["West", ".Small", "East", ".Small"])
  after = with_rows(["North", "West", ".Small", "East", ".Small"])
  expect Zeros { places: [at(1, 0), at(3, 0)] }.after_edit(before, after).places
    == [at(2, 0), at(4, 0)]
}

// A slash separates the rows, and the first has a 0 under B, whether or not it's still published.
fn follow_edit(before: Str, after: Str) -> Zeros {
  [old_sheet, new_sheet] = [before, after].map(rows => {
    read_table("Geo,A,B,Total\n{rows.replace(" / ", "\n")}\nTotal,x,x,x").sheet
  }) else panic("there are two")

  Zeros { places: [at(0, 1)] }.after_edit(old_sheet, new_sheet)
}

test "a 0 is lost, and not guessed at, if its line is renamed or its name may have changed hands" {
  after = each(
    "Bread,x,x,3 / Q,x,9,12",
    "Q,x,x,3 / P,x,9,12",
    "P,x,9,15 / .Bread,x,x,3 / .Q,x,9,12",
    "P,x,x,3 / P,x,9,12",
  )
  expect follow_edit("P,x,x,3 / Q,x,9,12", after) == Zeros { lost: ["P, B"] }
}

test "a 0 is still followed when a number in its line is corrected" {
  expect follow_edit("P,x,x,3 / Q,x,9,12", "P,x,x,4 / Q,x,9,12") == Zeros { places: [at(0, 1)] }
}

test "a line whose name is repeated is followed only in its place, with its numbers" {
  before = "P,x,x,3 / P,x,9,12"
  expect follow_edit(before, "P,x,x,3 / P,x,x,13") == Zeros { places: [at(0, 1)] }
  expect follow_edit(before, "P,x,9,12 / P,x,x,3") == Zeros { lost: ["P, B"] }
}

test "there's no warning if no blank could be the 0, or if only names changed while it was published" {
  before = "P,x,0,3 / Q,x,x,12"
  still_published = each("Bread,x,0,3 / Pulp,x,x,12", "Bread,x,0,4 / Q,x,x,12")
  expect follow_edit(before, still_published) == Zeros { places: [at(0, 1)] }
  expect follow_edit(before, "Q,x,x,12") == Zeros {}
}

// A line keeps its `id` whatever is done to it, so the test knows which became which.
data Tracked { id: Int, name: Text }

// A cell that isn't in `typed` is 5. Each line's total is its own, so no two lines look alike.
data Model { rows: List<Tracked>, columns: List<Tracked>, typed: Map<(Int, Int), Int> }

fn Model.sheet(self) -> Sheet {
  cells = @rows.map(row => {
    @columns.map(column => @typed.get((row.id, column.id)) else 5) + [1000 + row.id]
  })

  Sheet.from(
    @rows.map(row => row.name) + ["Total"],
    @columns.map(column => column.name) + ["Total"],
    (cells + [@columns.map(column => 1000 + column.id) + [1]]).map(
      row => row.map(n => Count.of(n))
    ),
  ) else panic("a model is a table")
}

fn change_a_line(edit lines: List<Tracked>, id: Int, edit rng: random.Rng) {
  (one, other) = (rng.below(lines.size), rng.below(lines.size))
  (name, others_name) = (Text(lines[one].name), Text(lines[other].name))
  match rng.below(8) {
    0 => lines[one].name = "Renamed {id}"
    1 => lines[one].name = "{name} [{id}]"
    2 => lines[one].name = ".{name}"
    3 => lines[one].name = others_name
    4 => (lines[one].name, lines[other].name) = (others_name, name)
    5 => lines.swap(one, other)
    6 => lines.insert(one, Tracked {
      id,
      name: if rng.chance(0.3) { others_name } else { "New {id}" },
    })
    else => if lines.size > 1 { _ = lines.remove(one) }
  }
}

fn Model.type_over(edit self, entries: [Int], edit rng: random.Rng) {
  ids = (@rows[rng.below(@rows.size)].id, @columns[rng.below(@columns.size)].id)
  @typed[ids] = entries[rng.below(entries.size)]
}

// Lines that trade both their names and their places look just like corrected numbers.
fn is_disguised(before: [Tracked], after: [Tracked]) -> Bool {
  before != after
    and before.map(line => without_dots(line.name)) == after.map(line => without_dots(line.name))
    and before.map(line => line.id) != after.map(line => line.id)
}

test "whatever an edit does, each blanked 0 is warned of, and no other cell is called one" (
  seed: u32,
) {
  var rng = random.new(seed)
  for _ in 0..20 {
    var first = Model {
      rows: List.filled_by(3, id => Tracked { id, name: "R{id}" }),
      columns: List.filled_by(3, id => Tracked { id, name: "C{id}" }),
      typed: Map(),
    }

    for _ in 0..6 { first.type_over([0, 0, x], edit rng) }
    zeros = first.sheet().places().filter(place => first.sheet().at(place) == 0)

    // Some are blanked before the edit, and some in it.
    for _ in 0..3 { first.type_over([x], edit rng) }
    var second = copy first
    for id in 10..10 + rng.below(5) {
      if rng.chance(0.6) {
        change_a_line(edit second.rows, id, edit rng)
      } else {
        change_a_line(edit second.columns, id, edit rng)
      }
    }

    for _ in 0..rng.below(6) { second.type_over([x, x, x, 0, 7], edit rng) }
    if is_disguised(first.rows, second.rows) or is_disguised(first.columns, second.columns) {
      continue
    }

    (before, after) = (first.sheet(), second.sheet())
    followed = Zeros { places: zeros }.after_edit(before, after)
    var blanked = List<Place>()
    for zero in zeros {
      row = second.rows.find_where(line => line.id == zero.row) else continue
      column = second.columns.find_where(line => line.id == zero.column) else continue
      if not after.is_blank(at(row, column)) { continue }
      blanked.push(at(row, column))
      expect followed.places.has(at(row, column)) or followed.lost.has(before.name_of(zero))
    }

    expect followed.places.all(place => blanked.has(place) or after.at(place) == 0)
  }
}
