// The address holds the query, so Back, a reload and a shared link all show the same answer.
import router
import ./catalog { catalog }
import ./chain { Chain }
import ./queries { address, read_codes, read_query }
import ./search { Query, furthest, search }

pub live query = read_query(name => router.query(name) else "")
pub live finalists = search(catalog, @query)

live chosen_codes = read_codes(router.query("chain") else "")

// The finalist that's open. It's the one that the person chose, whenever that's offered.
pub live chosen_index = @finalists.find_where(chain => chain.codes() == @chosen_codes) else 0
pub live chosen: Chain? = @finalists.get(@chosen_index)

// The chain that the timeline of editions traces, which at a dead end stops short.
pub live traced: Chain? = if @chosen is none { furthest(catalog, @query) } else { @chosen }

// Changes that have the same `gesture`, such as those of one drag, are a single step for Back.
pub fn ask(query: Query, gesture: Str = "") {
  router.step(address(query, chosen: @chosen_codes), name: gesture)
}

pub fn choose(chain: Chain) { router.step(address(@query, chosen: chain.codes())) }

// Starts a new search from somewhere other than the form, and takes the person to its answer.
pub fn show(query: Query, chosen: [Text] = []) {
  router.step(address(query, chosen: chosen))
  Window.focus("results-title")
}
