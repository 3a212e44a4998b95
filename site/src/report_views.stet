// The reading order and the rescan list, as tables to read, download and print.
import browser
import icons { Icon }
import extra/data_table { column }
import ./desk
import ./icon_button { IconButton }
import ./leaf_form { LeafDialog }
import ./reports
import ./scan_form

const line_columns: List<data_table.Column> = [
  column("scan", "Scan", sortable: false, width: 150),
  column("opening", "Opening words", sortable: false, cell_class: "words"),
  column("catchword", "Catchword", sortable: false, cell_class: "words"),
  column("remark", "Remark", sortable: false),
  column("folio", "Folio", sortable: false, width: 80),
  data_table.actions_column("Changes"),
]

const rescan_columns = [
  column("what", "Scan again", sortable: false),
  column("place", "Where", sortable: false),
  column("starts_with", "It should start with", sortable: false, cell_class: "words"),
  column("leads_to", "It should lead to", sortable: false, cell_class: "words"),
  column("note", "Note", sortable: false),
  column("folios", "Folios", sortable: false),
  data_table.actions_column("Changes"),
]

pub view ReadingOrder() {
  var chosen_leaf: Text? = none
  live lines = reports.reading_order(desk.checked)
  live aside = reports.set_aside(desk.checked)
  live columns = [column("page", "Page", sortable: false, width: 80)] + line_columns
  live order_table = data_table.table(@lines, line => line.scan, @columns, is_paged: false)
  live aside_table = data_table.table(@aside, line => line.scan, line_columns, is_paged: false)

  <section class="report">
    <header>
      <hgroup>
        <h2>"Reading order"</h2>
        <p class="tally">
          "{desk.manuscript.scans.all.size.with_noun("scan", "scans")}: "
          "{@lines.size.with_commas()} in the reading order, and {@aside.size.with_commas()} set aside."
        </p>
      </hgroup>
      <data_table.Search table={@order_table}/>
      <button on.click={download("reading order.csv", reports.reading_order_csv(desk.checked))}>
        <Icon name={icons.download}/>"Download"
      </button>
    </header>
    <Provisional/>
    <data_table.Table
      table={@order_table}
      label="Reading order"
      class="long order"
      empty="There are no scans to read."
    >
      view cell(line, field) {
        if field != "actions" {
          <Cell field={field} text={@order_table.cell_text(line, field)}/>
        } else if line.leaf is some(leaf) {
          <IconButton
            icon={icons.arrow_up_down}
            label="Rearrange {line.scan}"
            tip="Rearrange this leaf"
            on.click={@chosen_leaf = leaf}
          />
        }
      }
    </data_table.Table>
    if not @aside.is_empty() {
      <h3>"Set aside"</h3>
      <data_table.Table table={@aside_table} label="Set aside" class="aside">
        view cell(line, field) {
          if field != "actions" {
            <Cell field={field} text={@aside_table.cell_text(line, field)}/>
          } else if line.leaf is some(leaf) {
            <IconButton
              icon={icons.archive_restore}
              label="Put back {line.scan}"
              tip="Put this leaf back"
              on.click={desk.put_back(leaf)}
            />
          }
        }
      </data_table.Table>
    }
  </section>
  if @chosen_leaf is some(name) { <LeafDialog name={name} on.close={@chosen_leaf = none}/> }
}

pub view RescanList() {
  live table =
    data_table.table(desk.rescans, it => it.place + it.kind, rescan_columns, is_paged: false)

  <section class="report">
    <header>
      <hgroup>
        <h2>"Rescan list"</h2>
        <p>
          "When the new scans arrive, insert them from here. An entry goes once its gap is filled."
        </p>
      </hgroup>
      <button disabled={desk.rescans.is_empty()} on.click={Window.print()}>
        <Icon name={icons.printer}/>"Print"
      </button>
      <button
        disabled={desk.rescans.is_empty()}
        on.click={download("rescan list.csv", reports.rescan_list_csv(desk.checked))}
      >
        <Icon name={icons.download}/>"Download"
      </button>
    </header>
    <Provisional/>
    <data_table.Table
      table={@table}
      label="Rescan list"
      class="rescans"
      empty="Nothing needs scanning again. A break comes here when you judge it to be skipped."
    >
      view cell(rescan, field) {
        if field != "actions" {
          <Cell field={field} text={@table.cell_text(rescan, field)}/>
        } else {
          <IconButton
            icon={icons.list_plus}
            label="Insert the new scans: {rescan.place}"
            tip="Insert the new scans"
            on.click={scan_form.open_insertion(rescan.insert_after)}
          />
        }
      }
    </data_table.Table>
  </section>
}

view Provisional() {
  if not desk.queue.is_empty() {
    <p class="alert warning">
      "This may still change, with {desk.queue.size.with_noun("case", "cases")} left to judge."
    </p>
  }
}

// The manuscript's own words are set in its script, and run in their own direction.
pub view Cell(field: Str, text: Str) {
  <bdi class.script={field is "opening" | "catchword" | "starts_with" | "leads_to"}>{text}</bdi>
}

pub fn download(what: Str, text: Str) {
  title = desk.manuscript.title.trim()
  Files.download(File([text], if title.is_empty() { what } else { "{title}, {what}" }))
}
