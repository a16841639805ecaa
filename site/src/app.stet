import uploads
import widgets/toasts
import ./desk
import ./intake
import ./views/editor { Editor }
import ./views/stopped { Stopped }
import ./views/toolbar { Toolbar }
import ./views/workbench { Workbench }

view Page() {
  <div on.paste={if not event.in_text_field { intake.paste(event.text) }}>
    <uploads.DropZone class="page" on.files={intake.open_file(value)}>
      <Masthead/>
      <main>
        match desk.analysis {
          :audited(audit) => <Workbench audit={audit}/>
          :stopped(contradiction) => <Stopped contradiction={contradiction}/>
        }
      </main>
    </uploads.DropZone>
    if intake.editing is some(source) { <Editor key={source.text} source={source}/> }
    <toasts.ToastList/>
  </div>
}

view Masthead() {
  <header class="masthead">
    <span class="logo" aria-hidden="true">"x"</span>
    <hgroup>
      <h1>"Do the Blanks Hold"</h1>
      <p>"See what a table's totals give away about its confidential cells."</p>
    </hgroup>
    <Toolbar/>
  </header>
}
