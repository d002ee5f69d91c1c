// Every core that someone has worked on, and how each count went.
import fields
import extra/data_table
import widgets/dialog
import ./core { drill }
import ./dating { date_ash }
import ./notebook { Entry }
import ./saving
import ./wording { describe_standing, figure }

// A count that hasn't been handed in has no `slips`, since they would give its answer away.
data Line { code: Text, title: Text, marks: Int, slips: Int?, outcome: Text }
Line is fields.Fields

fn line_for(entry: Entry) -> Line {
  core = drill(entry.label)
  marks = entry.marks_on(core)
  (code, title) = (entry.label.code(), entry.label.title())
  line = Line { code, title, marks: marks.depths.size, slips: none, outcome: "Still counting" }
  if not entry.is_dated { return line }

  dating = date_ash(core, marks)
  margin = if dating.margin > 0 { " (± {figure(dating.margin)})" } else { "" }
  Line { ..line, slips: dating.slips.size, outcome: "{describe_standing(dating)}{margin}" }
}

pub view Logbook(on.close) {
  live lines = saving.entries.map(line_for)
  live columns = [
    data_table.column("title", "Core"),
    data_table.column("marks", "Marks"),
    data_table.column("slips", "Slips"),
    data_table.column("outcome", "Date of the ash"),
  ]
  live table = data_table.table(@lines, line => line.code, @columns)

  <dialog.Dialog id="logbook" aria-label="Logbook" on.close={on.close()}>
    <h2>"Logbook"</h2>
    <data_table.Table
      table={@table}
      label="Cores"
      empty="Mark a winter, and its core is kept here."
    >
      view cell(line, field) {
        if field == "title" {
          <a class="row-link" href="?core={line.code}" on.click={on.close()}>{line.title}</a>
        } else {
          "{@table.cell_text(line, field)}"
        }
      }
    </data_table.Table>
    if @lines.size > (data_table.Query {}).page_size { <data_table.Footer table={@table}/> }
    <footer><button on.click={on.close()}>"Close"</button></footer>
  </dialog.Dialog>
}
