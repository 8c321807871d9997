// Keeps a control where it is in the window, while the search that it makes changes what's above.
import page { Rect }
import ./query { Query }
import ./state { ask }

// Blank space, in pixels, for when the results of `query` leave too little page to scroll. `above`
// goes over the list of editions, and the main column is at least `height` tall.
pub data Room { query: Query, above: F64, height: F64 }

pub var room: Room? = none

task give_room_back {
  restart on state.query

  if @room?.query != state.query { @room = none }
}

// Asks for `query`, and keeps the element that has this id in its place. Nothing here waits for a
// frame, so the person never sees it anywhere else.
pub action ask_in_place(query: Query, id: Text) {
  restart if running

  before = drawn(page.id_selector(id))
  @room = none
  ask(query)
  await next_draw()

  // A Rect is measured from the window's corner, so the page's own says how far it's scrolled.
  // Scrolling on by as much as the element has moved puts it back.
  moved = drawn(page.id_selector(id)).y - before.y
  html = drawn("html")
  (scroll_x, scroll_y) = (-html.x, -html.y + moved)

  // The page can't scroll past its top, so blank space above the list makes up the rest. Nor can it
  // scroll past its end, so the main column has to reach the window's bottom once it has scrolled.
  main_y = drawn("main").y - moved
  @room = Room { query, above: max(-scroll_y, 0.0), height: F64(Window.size().1) - main_y }

  // This call takes both directions, so it's given the sideways scroll that the page already has.
  (x, y) = (scroll_x.round(), max(scroll_y, 0.0).round())
  Window.scroll("html", x.to_int_clamped(), y.to_int_clamped())
}

fn drawn(selector: Str) -> Rect { page.rect(selector) else panic("{selector} is on the page") }
