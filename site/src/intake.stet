// Takes in a table that's typed, pasted or opened from a file.
import browser { TextDecoder }
import widgets/toasts
import ./desk
import ./leaving
import ./rules/draft { Draft }
import ./rules/reading { read_table }
import ./rules/writing { editable_text }
import ./rules/zeros { Zeros }

const pasted_title = "Your table"

// A table that the page can take is well under this size, so a larger file isn't read at all.
const max_file_bytes = 2_000_000

// If it `is_current`, it's the table that's open.
pub data Source { title: Text, text: Text, is_current: Bool = false }

// What the editor starts from, while it's open.
pub var editing: Source? = none

pub fn start_new() { @editing = Source { title: pasted_title, text: "" } }

pub fn edit_current() {
  @editing = Source { title: pasted_title, text: editable_text(desk.sheet), is_current: true }
}

pub fn close_editor() { @editing = none }

// If nothing was changed, the open table keeps its title and the blanks that were added to it.
pub fn finish_editing(text: Str) {
  source = @editing else return
  if text == source.text {
    close_editor()
  } else {
    leaving.note_work()
    submit(Source { ..source, text }, is_edited: not source.text.is_empty())
  }
}

// Analyzes the table, or shows it in the editor if it can't be read.
fn submit(source: Source, is_edited: Bool = false) {
  reading = read_table(source.text) catch _ {
    @editing = source
    return
  }

  original = reading.sheet
  zeros = if source.is_current {
    desk.draft.zeros.after_edit(desk.sheet, original)
  } else {
    Zeros.published_in(original)
  }

  desk.open(Draft { title: source.title, notes: reading.notes, original, is_edited, zeros })
  @editing = none
}

pub fn paste(event: TextEvent) {
  // A file that's pasted has no text, and is left for the drop zone. Nothing else may reach that.
  if not event.text.is_empty() { event.stop_propagation() }
  if @editing is not none or event.in_text_field or event.text.is_blank() { return }
  submit(Source { title: pasted_title, text: event.text })
}

pub action open_file(files: List<File>) {
  restart if running

  file = files.first() else return
  title = Files.name(file)
  if await text_of(file) is some(text) {
    submit(Source { title, text })
  } else {
    toasts.show("“{title}” couldn't be opened. Choose a CSV file of under 2 MB.", kind: :error)
  }
}

fn text_of(file: File) -> Text? {
  if Files.size(file) > max_file_bytes { return none }
  bytes = try await Files.read_bytes(file)

  // A workbook has zero bytes in it, and Excel's plain CSV isn't UTF-8.
  if bytes.has(0) { return none }
  if bytes.utf8() is some(text) { Text(text) } else { TextDecoder("windows-1252").decode(bytes) }
}
