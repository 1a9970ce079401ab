// What both searches are given, and how a layout serves the map and the town under it.
import ./archive { Archive }
import ./connection { Connection }
import ./cost { cost_of }
import ./cut { Edges }
import ./layout { Layout, Precision }
import ./limits { Limits }
import ./readers { Reader }

// Everything that a search has to take as given.
pub data Brief {
  archive: Archive,
  precision: Precision,
  edges: Edges,
  limits: Limits,
  connection: Connection,
}

pub fn Brief.is_stored_by(self, layout: Layout) -> Bool {
  layout.size() == @archive.size and layout.precision == @precision and layout.edges == @edges
}

pub data Rated { layout: Layout, map_seconds: F64, town_seconds: F64 }

pub fn Rated.slower_seconds(self) -> F64 { max(@map_seconds, @town_seconds) }
pub fn Rated.quicker_seconds(self) -> F64 { min(@map_seconds, @town_seconds) }

pub fn Brief.rate(self, layout: Layout) -> Rated {
  require layout.size() == @archive.size

  Rated { layout, map_seconds: @seconds(layout, :map), town_seconds: @seconds(layout, :town) }
}

fn Brief.seconds(self, layout: Layout, reader: Reader) -> F64 {
  proved require layout.size() == @archive.size

  @connection.seconds(layout, cost_of(layout, reader.request(@archive)))
}
