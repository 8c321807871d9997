import site
import widgets/toasts
import widgets/tooltips
import ./catalog_dialog { CatalogButton }
import ./chart { Chart }
import ./coverage { Coverage }
import ./dead_end { DeadEnd }
import ./examples { Examples }
import ./figures { Figures }
import ./finalists { Finalists, OrderButtons }
import ./reminder { Reminder }
import ./seam_cards { SeamCards }
import ./search_form { SearchForm }
import ./state
import ./steady
import ./wording { tally }

const config = site.Config { base: "./" }

view Page() {
  <div class="page">
    <header class="masthead">
      <hgroup>
        <h1>"Series That Span the Years"</h1>
        <p>
          "Long runs of statistics for the made-up country of Ardmark, stitched from its old editions."
        </p>
      </hgroup>
      <CatalogButton/>
    </header>
    <aside>
      <SearchForm query={state.query} linking={state.linking}/>
      <Examples query={state.query}/>
    </aside>
    <main style.min-height="{steady.room?.height else 0.0}px">
      <Results/>
      if state.chosen is some(chain) and chain.joins() > 0 {
        <SeamCards chain={chain} linking={state.linking}/>
      }
      <Coverage query={state.query} chain={state.traced}/>
      if state.chosen is some(chain) {
        <Figures chain={chain} finalists={state.finalists} linking={state.linking}/>
      }
    </main>
    <toasts.ToastList/>
    <tooltips.Tooltips/>
  </div>
}

view Results() {
  query = state.query

  <section aria-labelledby="results-title">
    <header>
      <hgroup>
        <h2 id="results-title" tabindex="-1">
          "{query.subject.title}, {query.frequency.span_label(query.span)}"
        </h2>
        <p>
          <span role="status" class="tally">{tally(state.finalists, query)}</span>
          if state.finalists.any(chain => chain.joins() > 0) {
            " A badge shows the mismatch at a chain's worst seam."
          }
        </p>
      </hgroup>
      if state.finalists.size > 1 { <OrderButtons query={query}/> }
    </header>
    <Reminder query={query}/>
    if state.chosen is some(chain) {
      <Finalists
        chains={state.finalists}
        chosen_index={state.chosen_index}
        shows_basis={query.basis is none}
      />
      <Chart chain={chain} finalists={state.finalists}/>
    } else {
      <DeadEnd query={query}/>
    }
  </section>
}
