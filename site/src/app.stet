import error_boundary { ErrorBoundary }
import uploads
import widgets/dialog
import widgets/shortcuts
import widgets/toasts
import widgets/tooltips
import ./checking
import ./desk
import ./intake
import ./views/editor { Editor }
import ./views/toolbar { Toolbar }
import ./views/workbench { Workbench }

type Shortcut = undo | redo

const commands = [
  shortcuts.Command { id: Shortcut.undo, label: "Undo", keys: "mod+z" },
  shortcuts.Command { id: Shortcut.redo, label: "Redo", keys: "mod+shift+z" },
]

view Page() {
  var listener = shortcuts.Listener()

  fn press(event: KeyEvent) {
    shortcut = @listener.press(event, commands) else return
    match shortcut {
      :undo => desk.go_back()
      :redo => desk.go_forward()
    }
  }

  <div on.keydown={press(event)} on.paste={intake.paste(event)}>
    <uploads.DropZone class="page" on.files={intake.open_file(value)}>
      // A spreadsheet's paste comes with a picture, so it's heard before the drop zone takes that.
      <div on.paste={intake.paste(event)}>
        <Masthead/>
        <main><Outcome/></main>
      </div>
    </uploads.DropZone>
    if intake.editing is some(source) { <Editor key={source.text} source={source}/> }
    <dialog.ConfirmDialog/>
    <toasts.ToastList/>
    <tooltips.Tooltips/>
  </div>
}

view Masthead() {
  <header class="masthead">
    <span class="logo" aria-hidden="true">"x"</span>
    <hgroup>
      <h1>"Do the Blanks Hold"</h1>
      <p>"See what a table's totals give away about its confidential cells."</p>
    </hgroup>
    <Toolbar/>
  </header>
}

view Outcome() {
  // If a check ever refuses an answer, the last table's verdict mustn't stay on the screen.
  if checking.has_fault {
    <p class="alert danger" role="alert">
      "A fault in this page stopped the analysis, so this table has no verdict."
    </p>
  } else {
    <ErrorBoundary on.failure={checking.report_fault()}>
      <Workbench sheet={desk.sheet} analysis={checking.analysis}/>
    </ErrorBoundary>
  }
}
