// Keeps a control where it is in the window, while the search that it makes changes what's above.
import page { Rect }
import ./query { Query }
import ./state { ask }

// Blank space, in pixels, for when the results of `query` leave too little page to scroll. `above`
// goes over the list of editions, and the main column is at least `height` tall.
pub data Room { query: Query, above: F64, height: F64 }

pub var room: Room? = none

task give_room_back {
  restart on state.query

  if @room?.query != state.query { @room = none }
}

// Asks for `query`, and keeps the element that has this id in its place. Nothing here waits for a
// frame, so the person never sees it anywhere else.
pub action ask_in_place(query: Query, id: Text) {
  restart if running

  before = drawn(page.id_selector(id))
  @room = none
  ask(query)
  await next_draw()

  moved = drawn(page.id_selector(id)).y - before.y
  (left, top) = (-drawn("html").x, moved - drawn("html").y)
  to_window_bottom = F64(Window.size().1) - (drawn("main").y - moved)
  @room = Room { query, above: max(-top, 0.0), height: to_window_bottom }
  Window.scroll("html", left.round().to_int_clamped(), max(top, 0.0).round().to_int_clamped())
}

fn drawn(selector: Str) -> Rect { page.rect(selector) else panic("{selector} is on the page") }
