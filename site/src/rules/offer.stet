// What the curator is offered for her mix. The search only proposes, and this checks and decides.
import ./brief { Brief, Rated }
import ./layout { Layout }
import ./mix { Demand, all_fit, days_seconds }
import ./mix_search { mix_search }
import ./suggest { suggest }

pub data Offer { layout: Layout, seconds: F64 }

spec fn is_within_limits(brief: Brief, layout: Layout) -> Bool {
  brief.limits.are_kept_by(layout) and brief.limits.are_kept_by(layout.padded())
}

// Whether it stores the whole archive within the limits, and waits as long as it says.
spec fn is_sound(brief: Brief, mix: [Demand], offer: Offer) -> Bool {
  require all_fit(mix, brief.archive.size)

  brief.is_stored_by(offer.layout)
    and is_within_limits(brief, offer.layout)
    and identical(offer.seconds, days_seconds(offer.layout, brief.connection, mix))
}

spec fn beats(brief: Brief, mix: [Demand], layout: Layout, seconds: F64) -> Bool {
  require all_fit(mix, brief.archive.size) and brief.is_stored_by(layout)

  days_seconds(layout, brief.connection, mix) < seconds
}

// The quickest of the dots and the search's answer. It takes no account of the layout in use, so
// using it doesn't bring out another.
pub fn best_offer(brief: Brief, mix: [Demand], dots: [Rated]) -> Offer? {
  require all_fit(mix, brief.archive.size)
  require every dot in dots { brief.is_stored_by(dot.layout) }
  claim if result is some(offer) { is_sound(brief, mix, offer) }
  claim every dot in dots {
    if is_within_limits(brief, dot.layout) {
      result is some(offer) and not beats(brief, mix, dot.layout, offer.seconds)
    }
  }

  var layouts = List<Layout>()
  if mix_search(brief, mix) is some(found) { layouts.push(found.layout(brief)) }
  for dot in dots { layouts.push(dot.layout) }
  quickest(brief, mix, layouts)
}

fn quickest(brief: Brief, mix: [Demand], layouts: [Layout]) -> Offer? {
  require all_fit(mix, brief.archive.size)
  require every layout in layouts { brief.is_stored_by(layout) }
  claim if result is some(offer) { is_sound(brief, mix, offer) }
  claim every layout in layouts {
    if is_within_limits(brief, layout) {
      result is some(offer) and not beats(brief, mix, layout, offer.seconds)
    }
  }

  var best: Offer? = none
  for layout in layouts {
    if not brief.limits.allow_padded_too(layout) { continue }
    seconds = days_seconds(layout, brief.connection, mix)
    if best is some(offer) and not (seconds < offer.seconds) { continue }
    best = Offer { layout, seconds }
  }

  best
}

pub type Advice = offer(Offer) | already_best | no_shape

pub fn advise(brief: Brief, mix: [Demand], best: Offer?, in_use: Layout) -> Advice {
  require all_fit(mix, brief.archive.size) and brief.is_stored_by(in_use)
  claim (result is :no_shape) == (best is none and not is_within_limits(brief, in_use))

  is_allowed = brief.limits.allow_padded_too(in_use)
  offer = best else return if is_allowed { :already_best } else { :no_shape }
  is_as_quick =
    in_use == offer.layout or days_seconds(in_use, brief.connection, mix) <= offer.seconds
  if is_allowed and is_as_quick { :already_best } else { :offer(offer) }
}

// What the curator can rely on, when the offer is found and judged as the page does it.
pub proof fn advice_is_sound(brief: Brief, mix: [Demand], in_use: Layout) {
  require all_fit(mix, brief.archive.size) and brief.is_stored_by(in_use)

  spec dots = suggest(brief)
  spec best = best_offer(brief, mix, dots)
  spec advice = advise(brief, mix, best, in_use)
  spec is_allowed = is_within_limits(brief, in_use)

  claim if advice is :offer(offer) {
    is_sound(brief, mix, offer)
      and not (is_allowed and beats(brief, mix, in_use, offer.seconds))
      and every dot in dots { not beats(brief, mix, dot.layout, offer.seconds) }
  }

  // She's never told to keep a layout that breaks a limit, or that a dot beats.
  claim if advice is :already_best {
    is_allowed and every dot in dots {
      not beats(brief, mix, dot.layout, days_seconds(in_use, brief.connection, mix))
    }
  }

  claim if best_offer(brief, mix, dots) returns found {
    if advise(brief, mix, found, in_use) is :no_shape { dots.is_empty() and not is_allowed }
  }

  claim if advice is :offer(offer) { advise(brief, mix, best, offer.layout) is :already_best }
}
