// A close look at each seam: what changed there, and the overlap that its link rests on.
import ./chain { Chain }
import ./changes { older_change, seam_change, step }
import ./finalists { MismatchBadge }
import ./link as links { Link }
import ./linking { Linking }
import ./plot { Frame, Mark, edge, width }
import ./seams { Seam, seams }
import ./state { set_linking }
import ./traces { hue }
import ./wording { change_label, factor, fallback_note, gap_note, move_note, step_label }

// The button that was pressed is then disabled or gone, so the focus has to move.
fn drop_moves(rest: Linking) {
  set_linking(rest)
  Window.focus("seams-title")
}

pub view SeamCards(chain: Chain, linking: Linking) {
  put_back = linking.with_seams_back(chain)

  <section aria-labelledby="seams-title">
    <header>
      <hgroup>
        <h2 id="seams-title" tabindex="-1">"The seams"</h2>
        <p>
          "The older edition is rescaled until both add up to the same over the periods that the "
          "factor rests on, which are shaded more strongly. The mismatch is how far apart they are "
          "on average, when linked by their whole overlap. The step is the growth that the seam "
          "makes up: the linked series' change on the period before, less the older edition's own."
        </p>
      </hgroup>
      <button disabled={put_back == linking} on.click={drop_moves(put_back)}>
        "Put the seams back"
      </button>
    </header>
    <div class="seam-cards">
      for seam in seams(chain) {
        <SeamCard chain={chain} linking={linking} seam={seam}/>
      }
    </div>
  </section>
}

view SeamCard(chain: Chain, linking: Linking, seam: Seam) {
  link = chain.links.get(seam.index) else return
  (older, newer) = (chain.pieces[seam.index].series, chain.pieces[seam.index + 1].series)
  (older_hue, newer_hue) = (hue(chain, seam.index), hue(chain, seam.index + 1))
  frequency = chain.frequency

  <article class="seam-card">
    <header>
      <span class="letter">{seam.letter}</span>
      <h3>{frequency.label(seam.period)}</h3>
      <MismatchBadge mismatch={link.mismatch}/>
    </header>
    <ul class="editions">
      <li class="older edition-{older_hue}"><b>{older.code}</b> " {older.title}"</li>
      <li class="newer edition-{newer_hue}"><b>{newer.code}</b> " {newer.title}"</li>
    </ul>
    <OverlapPlot link={link} seam={seam} older_hue={older_hue} newer_hue={newer_hue}/>
    <p class="ends">
      <span>{frequency.label(seam.overlap.first)}</span>
      <span>{frequency.label(seam.overlap.last)}</span>
    </p>
    <dl class="linking">
      <div><dt>"Overlap"</dt><dd>{frequency.count_label(link.overlap.size)}</dd></div>
      <div><dt>"Link factor"</dt><dd>{factor(link.factor)}</dd></div>
    </dl>
    <dl class="method">
      <div><dt>"Linked by"</dt><dd>{link.method.title}</dd></div>
      <div><dt>"Rests on"</dt><dd>{frequency.span_label(seam.base)}</dd></div>
    </dl>
    if fallback_note(link, linking.method) is some(note) { <p class="fallback-note">{note}</p> }
    <dl class="step-parts">
      <div><dt>"Linked change"</dt><dd>{change_label(seam_change(chain, seam.index))}</dd></div>
      <div>
        <dt>"{older.code}'s own"</dt>
        <dd>{older_change(chain, seam.index).map(change_label) else "unknown"}</dd>
      </div>
      <div><dt>"Step"</dt><dd>{step_label(step(chain, seam.index))}</dd></div>
    </dl>
    <SeamMover chain={chain} linking={linking} seam={seam}/>
    <p class="change"><b>"{newer.code}: "</b>{newer.definition}</p>
    for series in [older, newer] key series.code {
      if gap_note(series, frequency, seam.overlap) is some(note) { <p class="gap-note">{note}</p> }
    }
  </article>
}

view SeamMover(chain: Chain, linking: Linking, seam: Seam) {
  newer = chain.pieces.get(seam.index + 1)?.series else return
  choices = chain.seam_choices(seam.index)

  <label>
    "{newer.code} takes over in"
    <select
      value={seam.period}
      on.change={set_linking(
        linking.with_seam(chain, seam.index, value),
        gesture: "seam {seam.letter}",
      )}
    >
      for period in choices.first..=choices.last {
        <option value="{period}">{chain.frequency.label(period)}</option>
      }
    </select>
  </label>
  if move_note(chain, linking, seam.index) is some(note) { <p class="move-note">{note}</p> }

  // The list already shows the usual period, and a select can't have that picked again.
  if linking.wish(chain, seam.index) is some(wish) and wish != seam.period {
    <button class="link" on.click={drop_moves(linking.with_seam(chain, seam.index, seam.period))}>
      "Forget seam {seam.letter}'s move"
    </button>
  }
}

view OverlapPlot(link: Link, seam: Seam, older_hue: Int, newer_hue: Int) {
  older = link.overlap.map(shared => Mark {
    period: shared.period,
    value: F64(shared.older) * link.factor,
  })

  newer = link.overlap.map(shared => Mark { period: shared.period, value: F64(shared.newer) })
  frame = Frame.around(seam.overlap, older + newer, steps: 20.0)

  <div class="overlap-plot">
    <svg
      viewBox="0 0 100 100"
      preserveAspectRatio="none"
      role="img"
      aria-label="The two editions over their overlap, after rescaling"
    >
      <rect
        x={edge(seam.overlap, seam.base.first)}
        y="-12"
        width={width(seam.overlap, seam.base)}
        height="124"
      />
      <path class="newer edition-{newer_hue}" d={frame.path(newer)}/>
      <path class="older edition-{older_hue}" d={frame.path(older)}/>
    </svg>
  </div>
}
