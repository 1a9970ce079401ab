// The archive's four axes, and values that come one to an axis.
must not panic

import ./span { Length, Span }

pub table Axis | label: Str {
  time         | "Time"
  height       | "Height"
  latitude     | "Latitude"
  longitude    | "Longitude"
}

pub data PerAxis<T> { time: T, height: T, latitude: T, longitude: T }

pub type Shape = PerAxis<Length>

// The box of cells that a reader asks for.
pub type Request = PerAxis<Span>

pub fn shape(time: Length, height: Length, latitude: Length, longitude: Length) -> Shape {
  PerAxis { time, height, latitude, longitude }
}

pub fn per_axis<T: Owned>(value_for: fn(Axis) -> T) -> PerAxis<T> {
  PerAxis {
    time: value_for(:time),
    height: value_for(:height),
    latitude: value_for(:latitude),
    longitude: value_for(:longitude),
  }
}

pub fn PerAxis.at<T: Copy>(self, axis: Axis) -> T {
  match axis {
    :time => @time
    :height => @height
    :latitude => @latitude
    :longitude => @longitude
  }
}

pub fn PerAxis.set(edit self, axis: Axis, take value: T) {
  match axis {
    :time => @time = value
    :height => @height = value
    :latitude => @latitude = value
    :longitude => @longitude = value
  }
}
