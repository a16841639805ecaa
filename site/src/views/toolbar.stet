// The ways to bring a table to the page.
import icons { Icon }
import uploads
import widgets/menus
import ../desk
import ../examples { Example }
import ../intake

pub view Toolbar() {
  <div class="row toolbar">
    <menus.Menu>
      view label() { "Examples"<Icon name={icons.chevron_down}/> }
      for example in Example.all {
        <menus.MenuItem on.click={desk.open(example.draft())}>{example.title}</menus.MenuItem>
      }
    </menus.Menu>
    <uploads.FileButton accept=".csv,.tsv,.txt" multiple={false} on.files={intake.open_file(value)}>
      "Open a CSV"
    </uploads.FileButton>
    <button class="primary" on.click={intake.start_new()}>
      <Icon name={icons.clipboard_paste}/>"Paste a table"
    </button>
  </div>
}
