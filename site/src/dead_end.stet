// What's shown in place of the finalists when there are none.
import ./catalog { catalog }
import ./diagnosis { diagnose }
import ./query { Query }
import ./remedies { remedies }
import ./state { show }

pub view DeadEnd(query: Query) {
  live stall = diagnose(catalog, query)
  live ways_on = remedies(catalog, query)

  <div class="dead-end">
    <h3>{@stall.summary}</h3>
    <ul>
      for reason in @stall.reasons { <li>{reason}</li> }
    </ul>
    <div class="row">
      for index, remedy in @ways_on {
        <button class.primary={index == 0} on.click={show(remedy.query)}>{remedy.label}</button>
      }
    </div>
  </div>
}
