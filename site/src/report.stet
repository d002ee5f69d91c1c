// The account of a finished count: its chart, and a list of every slip.
import extra/data_table
import ./chart { Chart }
import ./dating { Dating, Slip }
import ./slip_style { style_of }
import ./viewer
import ./wording { meters, signed }

pub view Report(dating: Dating) {
  <section class="part">
    <h2>"How the error built up"</h2>
    <Chart dating={dating}/>
  </section>
  <section class="part">
    <h2>"Every missed or doubled year"</h2>
    if dating.slips.is_empty() {
      <p class="muted">"There are none. Every mark found a winter, and every winter a mark."</p>
    } else {
      <SlipTable slips={dating.slips}/>
    }
  </section>
}

view SlipTable(slips: List<Slip>) {
  live columns = [
    data_table.column("depth", "Depth"),
    data_table.column("year", "True year"),
    data_table.column("cause", "What happened"),
    data_table.column("error", "Error so far", numeric: true),
  ]
  live table = data_table.table(slips, slip => "{slip.depth}", @columns)

  <data_table.Table id="slips" table={@table} label="Slips" cards={false}>
    view cell(slip, field) {
      match field {
        "depth" => <button class="link" on.click={viewer.show_slip(slip)}>
          {meters(F64(slip.depth))}
        </button>
        "year" => "{slip.year}"
        "cause" => <SlipText slip={slip}/>
        else => "{signed(slip.error)}"
      }
    }
  </data_table.Table>
  if slips.size > (data_table.Query {}).page_size { <data_table.Footer table={@table}/> }
}

pub view SlipText(slip: Slip) {
  style = style_of(slip)

  <strong class={style.class}>
    if slip.is_half { "Half {style.word}: " } else { "{style.title}: " }
  </strong>
  {slip.cause.description}
}
