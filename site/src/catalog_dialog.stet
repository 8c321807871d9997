// The whole catalog, to search by any word in it.
import fields
import icons { Icon }
import extra/data_table { DataTable }
import widgets/dialog
import widgets/toasts
import ./catalog { catalog }
import ./edits { first_query, with_frequency }
import ./query { Query }
import ./series { Series }
import ./state { show }

data Entry {
  code: Text,
  title: Text,
  publisher: Text,
  definition: Text,
  subject: Text,
  frequency: Text,
  basis: Text,
  from: Int,
  to: Int,
}

Entry is fields.Fields

fn entries() -> List<Entry> {
  catalog.map(series => {
    years = series.span().convert(series.frequency, :annual)
    Entry {
      code: series.code,
      title: series.title,
      publisher: series.publisher,
      definition: series.definition,
      subject: series.subject.title,
      frequency: series.frequency.title,
      basis: series.basis.title,
      from: years.first,
      to: years.last,
    }
  })
}

// Asks for an edition's longest run without a gap, so that it's sure to be among the finalists.
fn query_for(series: Series, left_out: [Text]) -> Query {
  Query {
    ..with_frequency(first_query(), series.frequency),
    subject: series.subject,
    basis: series.basis,
    span: series.longest_run() else panic("every edition has some figures"),
    left_out: left_out.filter(code => code != series.code),
  }
}

pub view CatalogButton() {
  var is_open = false

  fn plot(code: Str) {
    series = catalog.first_where(it => it.code == code) else panic("the row came from the catalog")
    @is_open = false
    if state.query.left_out.has(code) { toasts.show("{code} was brought back.") }
    show(query_for(series, state.query.left_out), chosen: [series.code])
  }

  <button on.click={@is_open = true}><Icon name={icons.library}/>"Browse the catalog"</button>
  if @is_open {
    <dialog.Dialog class="catalog" aria-labelledby="catalog-title" on.close={@is_open = false}>
      <header>
        <hgroup>
          <h2 id="catalog-title">"The catalog"</h2>
          <p>"Pick a code to plot that edition. All of the figures are made up."</p>
        </hgroup>
        <button class="ghost icon" aria-label="Close" on.click={@is_open = false}>
          <Icon name={icons.x}/>
        </button>
      </header>
      <CatalogTable on.plot={plot(value)}/>
    </dialog.Dialog>
  }
}

view CatalogTable(on.plot: Text) {
  var shown = data_table.Query { page_size: 10 }
  live columns = [
    data_table.column("code", "Code"),
    data_table.column("title", "Edition", cell_class: "wrap", also_shows: [
      "publisher", "definition",
    ]),
    data_table.column("subject", "Subject", filter: true, hidden: true),
    data_table.column("frequency", "Frequency", filter: true),
    data_table.column("basis", "Prices", filter: true),
    data_table.column("from", "From"),
    data_table.column("to", "To"),
  ]
  live table = data_table.table(
    entries(),
    entry => entry.code,
    @columns,
    query: @shown,
    on.query: @shown = value,
  )

  <DataTable table={@table} label="Editions">
    view cell(entry, field) {
      match field {
        "code" => <button
          class="link"
          aria-label="Plot {entry.code}"
          on.click={on.plot(entry.code)}
        >
          {entry.code}
        </button>
        "title" => <span>{entry.title}<small>"{entry.publisher}. {entry.definition}"</small></span>
        "from" => "{entry.from}"
        "to" => "{entry.to}"
        else => "{@table.cell_text(entry, field)}"
      }
    }
  </DataTable>
}
