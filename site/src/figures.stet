// The linked series as a table, with its source note, to read or to take away.
import browser
import fields
import icons { Icon }
import extra/data_table
import widgets/toasts
import ./chain { Chain }
import ./changes { period_change, rough_yearly_change, yearly_change }
import ./linking { Linking }
import ./report { as_csv, file_name, source_note }
import ./traces { seams }
import ./wording { change_label, factor, whole }

data Figure {
  period: Int,
  label: Text,
  // The seam's letter, if this is the first period after one.
  seam: Text?,
  linked: F64,
  // These two are in percent, and only for sorting. The table shows their labels.
  change: F64?,
  growth: F64?,
  change_label: Text?,
  growth_label: Text?,
  edition: Text,
  published: Int,
  scale: F64,
}

Figure is fields.Fields

fn figures(chain: Chain) -> List<Figure> {
  (points, joins) = (chain.points(), seams(chain))
  List.filled_by(points.size, index => {
    point = points[index]
    change = period_change(chain, point.period)
    Figure {
      period: point.period,
      label: chain.frequency.label(point.period),
      seam: joins.first_where(seam => seam.period == point.period)?.letter,
      linked: point.linked,
      change: change?.percent(1),
      growth: rough_yearly_change(points, index, chain.frequency.per_year),
      change_label: change.map(change_label),
      growth_label: yearly_change(chain, point.period).map(change_label),
      edition: chain.pieces[point.piece].series.code,
      published: point.published,
      scale: chain.scale(point.piece),
    }
  })
}

action copy_note(text: Text) {
  skip if running

  if await Clipboard.write(text) {
    toasts.show("The source note is copied.", kind: :success)
  } else {
    toasts.show(
      "This browser wouldn't copy it. Select the note, and copy it by hand.",
      kind: :error,
    )
  }
}

pub view Figures(chain: Chain, finalists: List<Chain>, linking: Linking) {
  live note = source_note(chain, linking)

  <section aria-labelledby="figures-title">
    <header>
      <hgroup>
        <h2 id="figures-title">"The figures"</h2>
        <p>"Linked figures are in {chain.newest().unit}."</p>
      </hgroup>
      <div class="row">
        <button on.click={copy_note(@note.join("\n"))}>
          <Icon name={icons.clipboard}/>"Copy source note"
        </button>
        <button
          class="primary"
          on.click={Files.download(File([as_csv(chain, finalists)], file_name(chain)))}
        >
          <Icon name={icons.download}/>"Download CSV"
        </button>
      </div>
    </header>
    <div class="figures">
      <FigureTable chain={chain} key={file_name(chain)}/>
      <div class="source-note">
        <h3>"Source note"</h3>
        for paragraph in @note { <p>{paragraph}</p> }
      </div>
    </div>
  </section>
}

view FigureTable(chain: Chain) {
  var shown = data_table.Query { page_size: 10 }
  live columns = [
    data_table.column("period", "Period"),
    data_table.column("linked", "Linked"),
    data_table.column("change", "On period before"),
    data_table.column("growth", "Yearly change"),
    data_table.column("edition", "Edition"),
    data_table.column("published", "Published"),
    data_table.column("scale", "Rescaled"),
  ]
  live table = data_table.table(
    figures(chain),
    figure => figure.label,
    @columns,
    query: @shown,
    default_sort: "period",
    on.query: @shown = value,
  )

  <div class="figure-table">
    <data_table.Table table={@table} label="Linked figures" cards={false}>
      view cell(figure, field) {
        match field {
          "period" => <span>
            if figure.seam is some(letter) { <span class="badge">"Seam {letter}"</span> " " }
            <span>{figure.label}</span>
          </span>
          "linked" => <b>{whole(figure.linked)}</b>
          "change" => "{figure.change_label else "–"}"
          "growth" => "{figure.growth_label else "–"}"
          "published" => "{figure.published.with_commas()}"
          "scale" => "{factor(figure.scale)}"
          else => "{figure.edition}"
        }
      }
    </data_table.Table>
    <data_table.Footer table={@table}/>
  </div>
}
