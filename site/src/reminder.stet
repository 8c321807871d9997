// A line that names the subject's unticked editions, which may have been unticked long before.
import ./catalog { catalog }
import ./edits { unticked, with_subject_ticked }
import ./query { Query }
import ./state { ask }
import ./wording { listed }

pub view Reminder(query: Query) {
  codes = unticked(catalog, query)

  // The button goes with its line, so the focus has to move.
  fn tick_again() {
    ask(with_subject_ticked(catalog, query))
    Window.focus("results-title")
  }

  if not codes.is_empty() {
    <p class="reminder row">
      <span>"You've left out {listed(codes)}."</span>
      <button class="link" on.click={tick_again()}>
        if codes.size == 1 { "Tick it again" } else { "Tick them again" }
      </button>
    </p>
  }
}
