// The ways to bring a table to the page.
import icons { Icon }
import widgets/menus
import ../desk
import ../examples { Example }

pub view Toolbar() {
  <div class="row toolbar">
    <menus.Menu>
      view label() { "Examples"<Icon name={icons.chevron_down}/> }
      for example in Example.all {
        <menus.MenuItem on.click={desk.open(desk.draft_of(example))}>
          {example.title}
        </menus.MenuItem>
      }
    </menus.Menu>
  </div>
}
