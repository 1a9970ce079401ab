// The archive's four axes, and values that come one to an axis.
must not panic

import ./span { Length, Span }

pub table Axis | label: Str {
  time         | "Time"
  height       | "Height"
  latitude     | "Latitude"
  longitude    | "Longitude"
}

pub data PerAxis<T> { time: T, height: T, latitude: T, longitude: T }

pub type Shape = PerAxis<Length>

// The box of cells that a reader asks for.
pub type Request = PerAxis<Span>

pub fn shape(time: Length, height: Length, latitude: Length, longitude: Length) -> Shape {
  PerAxis { time, height, latitude, longitude }
}

pub fn per_axis<T: Owned>(value_for: fn(Axis) -> T) -> PerAxis<T> {
  PerAxis {
    time: value_for(:time),
    height: value_for(:height),
    latitude: value_for(:latitude),
    longitude: value_for(:longitude),
  }
}

pub fn PerAxis.at<T: Copy>(self, axis: Axis) -> T {
  match axis {
    :time => @time
    :height => @height
    :latitude => @latitude
    :longitude => @longitude
  }
}

// `at` copies its value, so this is for one that is large.
pub fn PerAxis.borrow(self, axis: Axis) -> read T {
  match axis {
    :time => @time
    :height => @height
    :latitude => @latitude
    :longitude => @longitude
  }
}

pub fn PerAxis.set(edit self, axis: Axis, take value: T) {
  claim identical(@time, if axis is :time { old value } else { old @time })
  claim identical(@height, if axis is :height { old value } else { old @height })
  claim identical(@latitude, if axis is :latitude { old value } else { old @latitude })
  claim identical(@longitude, if axis is :longitude { old value } else { old @longitude })

  match axis {
    :time => @time = value
    :height => @height = value
    :latitude => @latitude = value
    :longitude => @longitude = value
  }
}

// Most claims are written with these helpers, so one that mixed up two axes would go unseen there.
pub proof fn axes_are_kept_apart(sides: Shape) {
  claim sides.at(:time) == sides.time and sides.at(:height) == sides.height
  claim sides.at(:latitude) == sides.latitude and sides.at(:longitude) == sides.longitude
  claim per_axis(axis => sides.at(axis)) == sides
}
