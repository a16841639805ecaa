import ./desk
import ./rules/audit { Audit }
import ./rules/sheet { Place }
import ./views/inspector { Inspector }
import ./views/published { Legend, PublishedTable }
import ./views/verdict { Verdict }

view Page() {
  <div class="page">
    <header class="masthead">
      <span class="logo" aria-hidden="true">"x"</span>
      <hgroup>
        <h1>"Do the Blanks Hold"</h1>
        <p>"See what a table's totals give away about its confidential cells."</p>
      </hgroup>
    </header>
    <main>
      if desk.analysis is :audited(audit) {
        <Workbench audit={audit}/>
      }
    </main>
  </div>
}

view Workbench(audit: Audit) {
  live selected = desk.chosen else audit.weakest() else Place { row: 0, column: 0 }

  <Verdict audit={audit}/>
  <div class="workbench">
    <section class="published" aria-label="Your table">
      <PublishedTable audit={audit} selected={@selected} on.select={desk.choose(value)}/>
      <Legend audit={audit}/>
    </section>
    <Inspector audit={audit} place={@selected}/>
  </div>
}
