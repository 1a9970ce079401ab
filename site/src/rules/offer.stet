// What the curator is offered for her mix. The search only proposes, and this checks and decides.
import ./layout { Layout }
import ./mix { Demand, days_seconds }
import ./mix_search { mix_search }
import ./suggest { Brief, Rated }

pub data Offer { layout: Layout, seconds: F64 }

// The quickest of the dots and the search's answer. It takes no account of the layout in use, so
// using it doesn't bring out another.
pub fn best_offer(brief: Brief, mix: [Demand], dots: [Rated]) -> Offer? {
  var layouts = List<Layout>()
  if mix_search(brief, mix) is some(found) {
    layouts.push(
      Layout.fitted(brief.archive.size, found.chunk, found.per_file, brief.precision, brief.edges)
    )
  }

  for dot in dots { layouts.push(dot.layout) }
  quickest(brief, mix, layouts)
}

fn quickest(brief: Brief, mix: [Demand], layouts: [Layout]) -> Offer? {
  var best: Offer? = none
  for layout in layouts {
    if not brief.limits.allow_padded_too(layout) { continue }
    seconds = days_seconds(layout, brief.connection, mix)
    if best is some(offer) and not (seconds < offer.seconds) { continue }
    best = Offer { layout, seconds }
  }

  best
}

pub type Advice = offer(Offer) | already_best | no_shape

pub fn advise(brief: Brief, mix: [Demand], best: Offer?, in_use: Layout) -> Advice {
  is_allowed = brief.limits.allow_padded_too(in_use)
  offer = best else return if is_allowed { :already_best } else { :no_shape }
  is_quicker = offer.seconds < days_seconds(in_use, brief.connection, mix)
  if is_quicker or not is_allowed { :offer(offer) } else { :already_best }
}
