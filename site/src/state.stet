// The address holds the query and how it's linked, so Back, a reload and a shared link all show the
// same answer.
import router
import ./address { address, read_codes, read_linking, read_query }
import ./catalog { catalog }
import ./chain { Chain }
import ./edits { with_first, with_last }
import ./linking { Linking, relink }
import ./periods { Period }
import ./query { Query }
import ./search { furthest, search }

pub type End = first | last

// Some edits in a row to one end of the period, with the query before and after them.
data EndEdits { end: End, before: Query, after: Query }

var end_edits: EndEdits? = none

pub live query = read_query(name => router.query(name) else "")
pub live linking = read_linking(name => router.query(name) else "")

live found = search(catalog, @query)
pub live finalists = @found.map(chain => relink(chain, @linking))

live chosen_codes = read_codes(router.query("chain") else "")

// The finalist that's open. It's the one that the person chose, whenever that's offered.
pub live chosen_index = @finalists.find_where(chain => chain.codes() == @chosen_codes) else 0
pub live chosen: Chain? = @finalists.get(@chosen_index)

// The chain that the timeline of editions traces, which at a dead end stops short.
pub live traced: Chain? = if @chosen is none {
  furthest(catalog, @query).map(chain => relink(chain, @linking))
} else {
  @chosen
}

// Changes that have the same `gesture`, such as those of one drag, are a single step for Back.
pub fn ask(query: Query, gesture: Str = "") {
  @end_edits = none
  router.step(address(query, @linking, chosen: @chosen_codes), name: gesture)
}

pub fn set_linking(linking: Linking, gesture: Str = "") {
  @end_edits = none
  router.step(address(@query, linking, chosen: @chosen_codes), name: gesture)
}

// A select stops at 2000 while 2020 is being typed, which may push the other end. So each edit in a
// row starts from the period as it was before the first, and that end can come back.
pub fn move_end(end: End, period: Period) {
  before = if @end_edits is some(edited) and edited.end == end and edited.after == @query {
    edited.before
  } else {
    @query
  }

  after = match end {
    :first => with_first(before, period)
    :last => with_last(before, period)
  }

  ask(after, gesture: "{end.name} period")
  @end_edits = EndEdits { end, before, after }
}

pub fn choose(chain: Chain) {
  router.step(address(@query, @linking, chosen: chain.codes()))
}

// Starts a new search from somewhere other than the form, and takes the person to its answer.
pub fn show(query: Query, chosen: [Text] = []) {
  router.step(address(query, @linking, chosen: chosen))
  Window.focus("results-title")
}
