import ./archive { Sample }
import ./axes { PerAxis, shape }
import ./limits { Limits }
import ./mix { Times }
import ./plan { Plan }
import ./span { Span }
import ./suggest { suggest }

fn advice_for(plan: Plan) -> Advice {
  best = best_offer(plan.brief, plan.mix(), suggest(plan.brief))
  advise(plan.brief, plan.mix(), best, plan.layout())
}

fn wait_with(plan: Plan, layout: Layout) -> F64 {
  days_seconds(layout, plan.brief.connection, plan.mix())
}

test "the offer beats the dots and the layout in use, and once it's used it's the best found" (
  sample: Sample,
  counts: [Times; 5],
) {
  set_time_limit(120s)
  var plan = Plan.starting_from(sample)
  for seat, times in counts { plan.roster.set_times(seat, times) }
  if plan.day().requests == 0 { return }
  :offer(offer) = advice_for(plan) else panic("a sample's own layout is a poor one")
  expect offer.seconds == wait_with(plan, offer.layout)
  expect offer.seconds < wait_with(plan, plan.layout())
  for dot in suggest(plan.brief) { expect offer.seconds <= wait_with(plan, dot.layout) }
  plan.adopt(offer.layout)
  expect advice_for(plan) is :already_best
}

test "a strip in use that is a little quicker than the search's square is the best found" {
  var plan = Plan.starting_from(:century)
  plan.roster.set_box(4, PerAxis {
    time: Span { start: 0, length: 1 },
    height: Span { start: 0, length: 1 },
    latitude: Span { start: 90, length: 1 },
    longitude: Span { start: 0, length: 8 },
  })

  for seat in 0..4 { plan.roster.set_times(seat, 0) }
  plan.brief.limits.files = 1_000_000_000_000
  plan.chunk = shape(1, 1, 1, 8)
  plan.per_file = shape(1, 1, 1, 1)
  square = best_offer(plan.brief, plan.mix(), []) else panic("there's room")
  expect square.seconds > wait_with(plan, plan.layout()) and advice_for(plan) is :already_best
}

test "a quicker layout in use doesn't count if it's over a limit only once it's padded" {
  // Stored short, its one file of two chunks has 58,356 bytes. Padded, it has 112,788.
  var plan = Plan.starting_from(:classroom)
  plan.brief.edges = :trimmed
  plan.brief.limits = Limits { files: 1, file_bytes: 112_788 }
  plan.chunk = shape(29, 3, 9, 18)
  plan.per_file = shape(2, 1, 1, 1)
  whole = Plan { ..plan, chunk: shape(30, 3, 9, 18) }
  slower = Offer { layout: whole.layout(), seconds: 1000.0 }
  expect advise(plan.brief, plan.mix(), slower, plan.layout()) is :already_best
  expect advise(plan.brief, plan.mix(), none, plan.layout()) is :already_best
  plan.brief.limits.file_bytes -= 1
  expect advise(plan.brief, plan.mix(), slower, plan.layout()) is :offer(_)
  expect advise(plan.brief, plan.mix(), none, plan.layout()) is :no_shape
}
