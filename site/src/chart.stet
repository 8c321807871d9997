// A chain, plotted with its seams.
import ./band { Bounds, band }
import ./chain { Chain }
import ./changes { yearly_change }
import ./periods { Period }
import ./plot { Frame, edge, label_rows, middle, period_at, time_labels, width }
import ./seams { seams }
import ./traces { Mode, hue, outline, traces, whole_line }
import ./wording { change_label, comparison_note, factor, whole }

// The share of the plot's width that a seam's label may take, in percent.
const flag_width = 13.0

var mode = Mode.linked

pub view Chart(chain: Chain, finalists: List<Chain>) {
  live bounds = if @mode == :compare { band(chain, finalists) } else { [] }

  <figure class="chart">
    <figcaption>
      <hgroup>
        <h3>
          if chain.joins() > 0 { {chain.newest().subject.title} } else { {chain.newest().title} }
        </h3>
        <p class="unit">
          match @mode {
            :linked | :compare => "{chain.frequency.title}, in {chain.newest().unit}"
            :published => "{chain.frequency.title}, each edition on its own scale"
            :growth => "Linked series, percent change on a year earlier"
          }
        </p>
        if @mode == :compare {
          <p class="compared">{comparison_note(chain, finalists)}</p>
        }
      </hgroup>
      <div class="segmented" role="group" aria-label="Show">
        for choice in Mode.all {
          <button aria-pressed={choice == @mode} on.click={@mode = choice}>{choice.title}</button>
        }
      </div>
    </figcaption>
    if @mode == :growth and chain.span.length() <= chain.frequency.per_year {
      <p class="empty">"Growth is measured on a year earlier, so ask for more than one year."</p>
    } else {
      <Plot chain={chain} mode={@mode} bounds={@bounds}/>
    }
  </figure>
}

view Plot(chain: Chain, mode: Mode, bounds: List<Bounds>) {
  live lines = traces(chain, mode)
  live line = whole_line(chain, mode)
  live corners = outline(bounds)
  live frame =
    Frame.around(chain.span, @lines.flat_map(trace => trace.used + trace.available) + @corners)

  var pointed_at: Period? = none
  live cursor = (@pointed_at else chain.span.last).clamp(@line[0].period, chain.span.last)

  fn press(key: KeyEvent) {
    to = match key.key {
      "ArrowLeft" | "ArrowDown" => @cursor - 1
      "ArrowRight" | "ArrowUp" => @cursor + 1
      "Home" => chain.span.first
      "End" => chain.span.last
      else => return
    }

    @pointed_at = to
    key.prevent_default()
  }

  <div class="axes">
    <div
      class="plot"
      tabindex="0"
      role="slider"
      aria-label="Chart"
      aria-valuemin={@line[0].period}
      aria-valuemax={chain.span.last}
      aria-valuenow={@cursor}
      aria-valuetext={chain.frequency.label(@cursor)}
      on.pointermove={@pointed_at = period_at(chain.span, event.x / event.width)}
      on.click={@pointed_at = period_at(chain.span, event.x / event.width)}
      on.keydown={press(event)}
    >
      <Grid chain={chain} frame={@frame} is_percent={mode == :growth}/>
      <Seams chain={chain}/>
      <svg viewBox="0 0 100 100" preserveAspectRatio="none" aria-hidden="true">
        if not bounds.is_empty() { <polygon class="band" points={@frame.polygon(@corners)}/> }
        if mode != :published { <path class="thread" d={@frame.path(@line)}/> }
        for piece, trace in @lines key hue(chain, piece) {
          <g class="edition-{hue(chain, piece)}">
            <path class="available" d={@frame.path(trace.available)}/>
            <path class="used" d={@frame.path(trace.used)}/>
          </g>
        }
      </svg>
      <span
        class="cursor"
        style.left="{middle(chain.span, @cursor)}%"
        style.top="{@frame.y(@line[@cursor - @line[0].period].value)}%"
      ></span>
    </div>
    <Ribbon chain={chain}/>
  </div>
  <Readout chain={chain} period={@cursor} mode={mode} bounds={bounds}/>
  if chain.joins() > 0 or not bounds.is_empty() {
    <ul class="legend">
      if not bounds.is_empty() {
        <li><i class="key-band"></i>"Lowest to highest of the finalists"</li>
      }
      if chain.joins() > 0 {
        <li><i class="key-seam"></i>"Seam"</li>
        <li><i class="key-overlap"></i>"Overlap of two editions"</li>
        if mode is :linked | :published {
          <li><i class="key-unused"></i>"Figures that the chain doesn't use"</li>
        }
      }
    </ul>
  }
}

view Grid(chain: Chain, frame: Frame, is_percent: Bool) {
  for index, tick in frame.ticks() key index {
    <div class="tick" class.zero={tick == 0.0} style.top="{frame.y(tick)}%">
      <span>
        {whole(tick)} if is_percent { "%" }
      </span>
    </div>
  }
  for label in time_labels(chain.span, chain.frequency) {
    <span class="time" style.left="{label.x}%">{label.text}</span>
  }
}

view Seams(chain: Chain) {
  live all = seams(chain)
  live rows = label_rows(@all.map(seam => edge(chain.span, seam.period)), flag_width)

  for seam in @all {
    left = edge(chain.span, seam.period)
    <div
      class="overlap"
      style.left="{edge(chain.span, seam.overlap.first)}%"
      style.width="{width(chain.span, seam.overlap)}%"
    ></div>
    <div class="seam" style.left="{left}%">
      <span class="flag" style.margin-top="{F64(@rows[seam.index]) * 1.45}rem">
        <b>{seam.letter}</b><span>" {chain.frequency.label(seam.period)}"</span>
      </span>
    </div>
  }
}

// Names the edition that's under each part of the line.
view Ribbon(chain: Chain) {
  <ol class="ribbon" aria-label="Editions used">
    for index, piece in chain.pieces key piece.series.code {
      <li
        class="edition-{hue(chain, index)}"
        style.width="{width(chain.span, piece.span)}%"
        data-tip="{piece.series.code}, {chain.frequency.span_label(piece.span)}"
      >
        {piece.series.code}
      </li>
    }
  </ol>
}

view Readout(chain: Chain, period: Period, mode: Mode, bounds: List<Bounds>) {
  live points = chain.points()

  index = period - chain.span.first
  point = @points.get(index) else return

  series = chain.pieces[point.piece].series
  parts = series.frequency.per_year / chain.frequency.per_year
  source = if parts == 1 { "As published" } else { "Sum of {series.frequency.count_label(parts)}" }

  <dl class="readout" aria-live="polite">
    <div><dt>"Period"</dt><dd>{chain.frequency.label(period)}</dd></div>
    <div><dt>"Edition"</dt><dd>{series.code}</dd></div>
    <div><dt>{source}</dt><dd>{point.published.with_commas()}</dd></div>
    <div><dt>"Rescaled by"</dt><dd>{factor(chain.scale(point.piece))}</dd></div>
    <div><dt>"Linked"</dt><dd>{whole(point.linked)}</dd></div>
    <div>
      <dt>"On a year earlier"</dt>
      <dd>{yearly_change(chain, period).map(change_label) else "–"}</dd>
    </div>
    if mode == :compare {
      <div><dt>"Lowest"</dt><dd>{bounds.get(index).map(it => whole(it.lowest)) else "–"}</dd></div>
      <div>
        <dt>"Highest"</dt><dd>{bounds.get(index).map(it => whole(it.highest)) else "–"}</dd>
      </div>
    }
  </dl>
}

// A finalist's small picture, which has no axes.
pub view Sparkline(chain: Chain) {
  live lines = traces(chain, :linked)
  live frame = Frame.around(chain.span, @lines.flat_map(trace => trace.used), steps: 20.0)

  <svg class="sparkline" viewBox="0 0 100 100" preserveAspectRatio="none" aria-hidden="true">
    for seam in seams(chain) {
      x = edge(chain.span, seam.period)
      <line class="stitch" x1={x} x2={x} y1="0" y2="100"/>
    }
    <path class="thread" d={@frame.path(whole_line(chain, :linked))}/>
    for piece, trace in @lines key piece {
      <path class="used edition-{hue(chain, piece)}" d={@frame.path(trace.used)}/>
    }
  </svg>
}
