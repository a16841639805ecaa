import ./desk
import ./views/stopped { Stopped }
import ./views/toolbar { Toolbar }
import ./views/workbench { Workbench }

view Page() {
  <div class="page">
    <header class="masthead">
      <span class="logo" aria-hidden="true">"x"</span>
      <hgroup>
        <h1>"Do the Blanks Hold"</h1>
        <p>"See what a table's totals give away about its confidential cells."</p>
      </hgroup>
      <Toolbar/>
    </header>
    <main>
      match desk.analysis {
        :audited(audit) => <Workbench audit={audit}/>
        :stopped(contradiction) => <Stopped contradiction={contradiction}/>
      }
    </main>
  </div>
}
