import uploads
import widgets/shortcuts
import widgets/toasts
import widgets/tooltips
import ./desk
import ./intake
import ./views/editor { Editor }
import ./views/stopped { Stopped }
import ./views/toolbar { Toolbar }
import ./views/workbench { Workbench }

type Shortcut = undo | redo

const commands = [
  shortcuts.Command { id: Shortcut.undo, label: "Undo", keys: "mod+z" },
  shortcuts.Command { id: Shortcut.redo, label: "Redo", keys: "mod+shift+z" },
]

view Page() {
  var listener = shortcuts.Listener()

  fn press(event: KeyEvent) {
    shortcut = @listener.press(event, commands) else return
    match shortcut {
      :undo => desk.go_back()
      :redo => desk.go_forward()
    }
  }

  <div on.keydown={press(event)} on.paste={if not event.in_text_field { intake.paste(event.text) }}>
    <uploads.DropZone class="page" on.files={intake.open_file(value)}>
      <Masthead/>
      <main>
        match desk.analysis {
          :audited(audit) => <Workbench audit={audit}/>
          :stopped(contradiction) => <Stopped contradiction={contradiction}/>
        }
      </main>
    </uploads.DropZone>
    if intake.editing is some(source) { <Editor key={source.text} source={source}/> }
    <toasts.ToastList/>
    <tooltips.Tooltips/>
  </div>
}

view Masthead() {
  <header class="masthead">
    <span class="logo" aria-hidden="true">"x"</span>
    <hgroup>
      <h1>"Do the Blanks Hold"</h1>
      <p>"See what a table's totals give away about its confidential cells."</p>
    </hgroup>
    <Toolbar/>
  </header>
}
