// The ranked list of what was found.
import ./chain { Chain }
import ./changes { notable_step }
import ./chart { Sparkline }
import ./link { Mismatch, agreement }
import ./query { Query }
import ./ranking { Order }
import ./state { ask, choose }
import ./wording { joins_label, percent, step_label }

const shortlist = 4

pub view OrderButtons(query: Query) {
  <div class="segmented" role="group" aria-label="Rank by">
    for order in Order.all {
      <button aria-pressed={order == query.order} on.click={ask(Query { ..query, order })}>
        {order.title}
      </button>
    }
  </div>
}

pub view Finalists(chains: List<Chain>, chosen_index: Int, shows_basis: Bool) {
  var shows_all = false

  <ol class="finalists" aria-label="Finalists">
    for index, chain in chains key chain.codes().join(" ") {
      if index >= shortlist and index != chosen_index and not @shows_all { continue }
      <li>
        <button
          class="plain finalist"
          aria-pressed={index == chosen_index}
          on.click={choose(chain)}
        >
          <span class="headline">
            <span class="rank">"{index + 1}"</span>
            <strong>{joins_label(chain)}</strong>
            if chain.joins() > 0 { <MismatchBadge mismatch={chain.worst_mismatch()}/> }
          </span>
          if shows_basis { <span class="basis">{chain.newest().basis.title}</span> }
          <Sparkline chain={chain}/>
          <span class="codes">{chain.codes().join(" → ")}</span>
          if notable_step(chain) is some(step) {
            <span class="step">"Largest step {step_label(step)}"</span>
          }
        </button>
      </li>
    }
  </ol>
  if chains.size > shortlist {
    <button class="link more" aria-expanded={@shows_all} on.click={@shows_all = not @shows_all}>
      if @shows_all { "Show only the best {shortlist}" } else { "Show all {chains.size}" }
    </button>
  }
}

pub view MismatchBadge(mismatch: Mismatch) {
  grade = agreement(mismatch)

  <span
    class="badge"
    class.success={grade == :close}
    class.warning={grade == :fair}
    class.danger={grade == :poor}
  >
    "{grade.title} {percent(mismatch)}"
  </span>
}
