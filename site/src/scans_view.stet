// The list of scans as it was typed, where it can be corrected and added to.
import fields
import icons { Icon }
import extra/data_table { column }
import ./desk
import ./icon_button { IconButton }
import ./report_views { Cell }
import ./scan_form
import ./scans { Scan }

data Row { name: Text, side: Text, opening: Text, catchword: Text, gathering: Text, folio: Text }
Row is fields.Fields

const columns = [
  column("name", "Scan", sortable: false, width: 150),
  column("side", "Side", sortable: false, width: 80),
  column("opening", "Opening words", sortable: false, cell_class: "words"),
  column("catchword", "Catchword", sortable: false, cell_class: "words"),
  column("gathering", "Starts a gathering of", sortable: false),
  column("folio", "Folio", sortable: false, width: 80),
  data_table.actions_column("Changes", width: 96),
]

fn row_of(scan: Scan) -> Row {
  Row {
    name: scan.name,
    side: scan.side.letter,
    opening: scan.opening,
    catchword: scan.catchword,
    gathering: scan.sheets.map(count => Int(count).with_noun("sheet", "sheets")) else "",
    folio: scan.folio_cell(),
  }
}

pub view Scans() {
  live rows = desk.manuscript.scans.all.map(scan => row_of(scan))
  live table = data_table.table(@rows, row => row.name, columns, is_paged: false)

  <section class="report">
    <header>
      <hgroup>
        <h2>"Scans"</h2>
        <p>"The list as it was typed, in the order of scanning. Judgments never change it."</p>
      </hgroup>
      <data_table.Search table={@table}/>
      <button class="primary" on.click={scan_form.open(:add(@rows.last()?.name))}>
        <Icon name={icons.plus}/>"Add scans"
      </button>
    </header>
    <data_table.Table table={@table} label="Scans" class="long" empty="There are no scans yet.">
      view cell(row, field) {
        if field == "actions" {
          <RowButtons name={row.name}/>
        } else {
          <Cell field={field} text={@table.cell_text(row, field)}/>
        }
      }
    </data_table.Table>
  </section>
}

view RowButtons(name: Str) {
  <IconButton
    icon={icons.pencil}
    label="Correct {name}"
    tip="Correct"
    on.click={scan_form.open_correction(name)}
  />
  <IconButton
    icon={icons.list_plus}
    label="Insert after {name}"
    tip="Insert after this"
    on.click={scan_form.open(:add(name))}
  />
}
