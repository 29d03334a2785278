import fields
import extra/data_table
import ../rules/cell { Cell }
import ../rules/progress { MixUp, clean_tries_to_clear }
import ../rules/wording { cell_name }
import ./drawn_cell { DrawnCell }

data Row { at: Int, wanted: Text, given: Text, kind: Text, times: Int, owed: Int }
pub Row is fields.Fields

fn Row.new(at: Int, mix_up: MixUp) -> Row {
  slip = mix_up.slip
  Row {
    at,
    wanted: cell_name(slip.wanted),
    given: cell_name(slip.given),
    kind: slip.kind.title,
    times: mix_up.times,
    owed: mix_up.owed,
  }
}

pub view MixUpTable(mix_ups: List<MixUp>) {
  live columns = [
    data_table.column("wanted", "Needed"),
    data_table.column("given", "Yours"),
    data_table.column("kind", "Mistake"),
    data_table.column("times", "Times", numeric: true),
    data_table.column("owed", "Since then"),
  ]
  live rows = List.filled_by(mix_ups.size, at => Row(at, mix_ups[at]))
  live table = data_table.table(@rows, row => "{row.at}", @columns, default_sort: "-owed")

  <data_table.Table table={@table} label="Mix-ups">
    view cell(row, field) {
      slip = mix_ups.get(row.at)?.slip else return
      match field {
        "wanted" => <NamedCell cell={slip.wanted}/>
        "given" => <NamedCell cell={slip.given}/>
        "owed" if row.owed == 0 => <span class="badge success">"Cleared"</span>
        "owed" => <span class="badge warning">
          "{clean_tries_to_clear - row.owed} of {clean_tries_to_clear} right"
        </span>
        else => "{@table.cell_text(row, field)}"
      }
    }
  </data_table.Table>
  if @table.page_count > 1 { <data_table.Footer table={@table}/> }
}

view NamedCell(cell: Cell) {
  <span class="named"><DrawnCell cell={cell}/>{cell_name(cell)}</span>
}
