// The linked series as a table, with its source note, to read or to take away.
import browser
import fields
import icons { Icon }
import extra/data_table
import widgets/toasts
import ./chain { Chain }
import ./changes { period_change, rough_yearly_change, yearly_change }
import ./linking { Linking }
import ./report { as_csv, file_name, source_note }
import ./rows { Row, rows }
import ./wording { change_label, factor, whole }

// A row, and what its two changes are sorted by. Changes on the period before sort as they're
// shown, so those that look equal stay in order of date, while yearly ones sort before they're
// rounded.
data Figure { row: Row, change_key: F64?, yearly_key: F64? }

Figure is fields.Fields

fn figures(chain: Chain) -> List<Figure> {
  points = chain.points()
  rows(chain).map(row => Figure {
    row,
    change_key: period_change(chain, row.period)?.percent(1),
    yearly_key: rough_yearly_change(
      points,
      row.period - chain.span.first,
      chain.frequency.per_year,
    ),
  })
}

// What a row shows under one of the table's columns.
fn cell_text(chain: Chain, row: Row, field: Str) -> Text {
  match field {
    "row.period" => chain.frequency.label(row.period)
    "row.linked" => whole(row.linked)
    "change_key" => period_change(chain, row.period).map(change_label) else "–"
    "yearly_key" => yearly_change(chain, row.period).map(change_label) else "–"
    "row.published" => row.published.with_commas()
    "row.scale" => factor(row.scale)
    else => row.edition
  }
}

action copy_note(text: Text) {
  skip if running

  if await Clipboard.write(text) {
    toasts.show("The source note is copied.", kind: :success)
  } else {
    toasts.show(
      "This browser wouldn't copy it. Select the note, and copy it by hand.",
      kind: :error,
    )
  }
}

pub view Figures(chain: Chain, finalists: List<Chain>, linking: Linking) {
  live note = source_note(chain, linking)

  <section aria-labelledby="figures-title">
    <header>
      <hgroup>
        <h2 id="figures-title">"The figures"</h2>
        <p>"Linked figures are in {chain.newest().unit}."</p>
      </hgroup>
      <div class="row">
        <button on.click={copy_note(@note.join("\n"))}>
          <Icon name={icons.clipboard}/>"Copy source note"
        </button>
        <button
          class="primary"
          on.click={Files.download(File([as_csv(chain, finalists)], file_name(chain)))}
        >
          <Icon name={icons.download}/>"Download CSV"
        </button>
      </div>
    </header>
    <div class="figures">
      <FigureTable chain={chain} key={file_name(chain)}/>
      <div class="source-note">
        <h3>"Source note"</h3>
        for paragraph in @note { <p>{paragraph}</p> }
      </div>
    </div>
  </section>
}

view FigureTable(chain: Chain) {
  var shown = data_table.Query { page_size: 10 }
  live columns = [
    data_table.column("row.period", "Period"),
    data_table.column("row.linked", "Linked"),
    data_table.column("change_key", "On period before"),
    data_table.column("yearly_key", "Yearly change"),
    data_table.column("row.edition", "Edition"),
    data_table.column("row.published", "Published"),
    data_table.column("row.scale", "Rescaled"),
  ]
  live table = data_table.table(
    figures(chain),
    figure => chain.frequency.label(figure.row.period),
    @columns,
    query: @shown,
    default_sort: "row.period",
    on.query: @shown = value,
  )

  <div class="figure-table">
    <data_table.Table table={@table} label="Linked figures" cards={false}>
      view cell(figure, field) {
        text = cell_text(chain, figure.row, field)
        match field {
          "row.period" => <span>
            if figure.row.seam_letter is some(letter) {
              <span class="badge">"Seam {letter}"</span> " "
            }
            <span>{text}</span>
          </span>
          "row.linked" => <b>{text}</b>
          else => "{text}"
        }
      }
    </data_table.Table>
    <data_table.Footer table={@table}/>
  </div>
}
