// Where the cube appears on the screen. A place in the cube is given by how far east, south and up
// it is, each from 0 to 1. There's no perspective, so a face is just a flat drawing that is skewed.
import math { tau }

const cube_width = 340.0
const cube_depth = 230.0
const cube_height = 200.0

// `turn` is about the upright axis and `tilt` is above the horizon, both in radians.
pub data Camera { turn: F64 = 0.5, tilt: F64 = 0.5 }

pub data Point { x: F64, y: F64 }

// A map runs east and south, a front runs east and up, and a side runs south and up.
pub type Plane = map | front | side

pub fn Camera.swing(edit self, turn: F64, tilt: F64) {
  @turn = (@turn + turn).floor_mod(tau)
  @tilt = (@tilt + tilt).clamp(0.1, 1.4)
}

pub fn Camera.project(self, east: F64, south: F64, up: F64) -> Point {
  (x, y, z) = ((east - 0.5) * cube_width, (south - 0.5) * cube_depth, (up - 0.5) * cube_height)
  nearness = x * @turn.sin() + y * @turn.cos()
  Point { x: x * @turn.cos() - y * @turn.sin(), y: nearness * @tilt.sin() - z * @tilt.cos() }
}

// Whether the viewer faces the top, the south or the east of a box, and not the opposite face.
pub fn Camera.faces_high_end(self, plane: Plane) -> Bool {
  match plane {
    :map => true
    :front => @turn.cos() > 0.0
    :side => @turn.sin() > 0.0
  }
}

// A flat drawing's corner on the screen, and how far one unit along each of its sides goes.
pub data Frame { origin: Point, across: Point, along: Point }

pub fn Camera.frame(self, plane: Plane, level: F64) -> Frame {
  origin = @on_plane(plane, level, 0.0, 0.0)
  Frame {
    origin,
    across: @on_plane(plane, level, 1.0, 0.0).minus(origin),
    along: @on_plane(plane, level, 0.0, 1.0).minus(origin),
  }
}

fn Camera.on_plane(self, plane: Plane, level: F64, across: F64, along: F64) -> Point {
  match plane {
    :map => @project(across, along, level)
    :front => @project(across, level, along)
    :side => @project(level, across, along)
  }
}

fn Point.minus(self, other: Point) -> Point { Point { x: @x - other.x, y: @y - other.y } }

// A point on the upright edge that is furthest to the left, where a label has room.
pub fn Camera.left_edge(self, up: F64) -> Point {
  east = if @faces_high_end(:front) { 0.0 } else { 1.0 }
  south = if @faces_high_end(:side) { 1.0 } else { 0.0 }
  @project(east, south, up)
}

test "seen from the south, east is to the right, and north and later are higher" {
  camera = Camera { turn: 0.0 }
  expect camera.project(1.0, 0.5, 0.5).x > 0.0
  expect camera.project(0.5, 0.0, 0.5).y < 0.0 and camera.project(0.5, 0.5, 1.0).y < 0.0
}

test "the faces toward the viewer are the ones lower on the screen" {
  camera = Camera { turn: each(0.5, 2.0, 3.5, 5.0) }
  expect camera.faces_high_end(:front) == (camera.project(0.5, 1.0, 0.5).y > 0.0)
  expect camera.faces_high_end(:side) == (camera.project(1.0, 0.5, 0.5).y > 0.0)
}
