// Finds the best trade-offs between map readers and time series readers that keep to the limits.
import ./axes { shape }
import ./brief { Brief, Rated }
import ./candidates { Candidate, candidates }
import ./layout { Layout }
import ./tight_fit { tight_fits }
import ./wide_search { wide_search }

// A step along the trade-off has to change each reader's wait by this factor to be worth showing.
const least_step = 1.08

// Returns layouts in order from the best for maps to the best for time series.
pub fn suggest(brief: Brief) -> List<Rated> {
  claim never panics
  claim every suggestion in result { brief.limits.are_kept_by(suggestion.layout) }

  // It still keeps to them if its chunks are stored short, and Zarr pads them.
  claim every suggestion in result { brief.limits.are_kept_by(suggestion.layout.padded()) }

  // The limits are never met by leaving out data or by rounding it more coarsely.
  claim every suggestion in result { brief.is_stored_by(suggestion.layout) }

  // It comes back with nothing only if every one of the usual candidates breaks a limit.
  claim if result.is_empty() {
    every tried in candidates(
      brief.archive, brief.precision, brief.edges, brief.limits.file_bytes,
    ) {
      not brief.limits.allow(
        Layout.fitted(brief.archive.size, tried.chunk, tried.per_file, brief.precision, brief.edges)
      )
    }
  }

  Brief { archive, precision, edges, limits, .. } = brief
  var allowed = checked(brief, candidates(archive, precision, edges, limits.file_bytes))
  allowed.append(checked(brief, wide_search(brief, allowed)))
  if allowed.is_empty() and tight_fits(archive.size, precision, limits, 1).first() is some(fit) {
    allowed = checked(brief, [Candidate { chunk: fit.chunk, per_file: shape(1, 1, 1, 1) }])
  }

  trade_offs(allowed)
}

// Rates the candidates that keep to the limits, both as they are and once they're padded.
fn checked(brief: Brief, tried: [Candidate]) -> List<Rated> {
  claim every rated in result {
    brief.is_stored_by(rated.layout)
      and brief.limits.are_kept_by(rated.layout)
      and brief.limits.are_kept_by(rated.layout.padded())
  }

  claim if result.is_empty() {
    every candidate in tried {
      layout = Layout.fitted(
        brief.archive.size, candidate.chunk, candidate.per_file, brief.precision, brief.edges,
      )
      not brief.limits.allow(layout)
        or candidate.padded_file_bytes(brief.archive, brief.precision) > brief.limits.file_bytes
    }
  }

  var allowed = List<Rated>()
  for candidate in tried {
    layout = candidate.layout(brief)
    if brief.limits.allow_padded_too(layout) { allowed.push(brief.rate(layout)) }
  }

  allowed
}

// Keeps the fairest layout, and on each side of it those that are clearly better for one reader.
fn trade_offs(all: [Rated]) -> List<Rated> {
  claim every kept in result {
    any rated in all { identical(rated, kept) }
  }

  claim result.is_empty() == all.is_empty()

  // The quicker reader counts a little, so that it isn't held up to save the slower one a moment.
  fair = all.min_by(rated => rated.slower_seconds() + rated.quicker_seconds() / 50.0) else return []
  for_maps = all.filter(rated => rated.map_seconds * least_step <= fair.map_seconds)
  for_towns = all.filter(rated => rated.town_seconds * least_step <= fair.town_seconds)
  frontier(for_maps) + [fair] + frontier(for_towns)
}

// Keeps the layouts that no other beats for both readers.
fn frontier(take all: List<Rated>) -> List<Rated> {
  claim every kept in result {
    any rated in old all { identical(rated, kept) }
  }

  claim result.is_empty() == (old all).is_empty()

  all.sort_by(rated => (rated.map_seconds, rated.town_seconds))
  var best = List<Rated>(), step_start = 0.0
  for rated in all {
    if best.last() is some(last) and rated.town_seconds * least_step > last.town_seconds {
      continue
    }

    // This one is clearly better for towns, so it replaces one that is hardly better for maps.
    if rated.map_seconds < step_start * least_step {
      _ = best.pop()
    } else {
      step_start = rated.map_seconds
    }

    best.push(rated)
  }

  best
}

// The position of the suggestion whose slower reader waits the least.
pub fn fairest(suggestions: [Rated]) -> Int? {
  waits = suggestions.map(rated => rated.slower_seconds())
  waits.find(try waits.min())
}
