// What the limits leave for either search to choose among. Sizes here are floats, which are quick
// however large they get.
must not panic

import ./brief { Brief }
import ./tight_fit { Fit, tight_fits }

// Listing this many shapes of file would rule out too little to be worth the time.
const many_fits = 1000

pub data Bounds {
  files: F64,
  file_bytes: F64,
  // How much padding may stretch an axis.
  stretch: F64,
  // All the shapes of file that fit, or none if there are many. A search can leave out any length
  // that makes none of these. On a vast grid, they're those that `tight_fits` had time to find.
  only_fits: List<Fit>?,
}

pub fn Bounds.new(brief: Brief) -> Bounds {
  fits = tight_fits(brief.archive.size, brief.precision, brief.limits, many_fits)
  Bounds {
    files: at_most(brief.limits.files),
    file_bytes: at_most(brief.limits.file_bytes),
    stretch: stretch_for(brief),
    only_fits: if fits.size < many_fits { fits } else { none },
  }
}

// Floats round beyond 2^53, so a limit that large is lowered by more than they could be out.
fn at_most(limit: Int) -> F64 {
  if limit < 1 << 53 { F64(limit) } else { F64(limit) * (1.0 - 1e-14) }
}

// The last factor keeps an exact fit from rounding away.
fn stretch_for(brief: Brief) -> F64 {
  (size, limits) = (brief.archive.size, brief.limits)
  cells = F64(size.time * size.height) * F64(size.latitude * size.longitude)
  F64(limits.files) * F64(limits.file_bytes / brief.precision.bytes) / cells * (1.0 + 1e-12)
}
