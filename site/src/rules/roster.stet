// Who reads the archive and how often: the four fixed readers, and then the curator's own requests.
import json { Json }
import unicode
import ./axes { Request }
import ./mix { Times }
import ./readers { Reader }

pub const fixed_count = 4
pub const most_requests = 6
pub const most_characters = 40

// A reader's position in the roster, and so among the tabs.
pub type Seat = Int where it >= 0

fn ends_a_line(character: Char) -> Bool {
  character is '\n'..='\r' | '\u{85}' | '\u{2028}' | '\u{2029}'
}

pub type Name = Text
  where 1 <= it.char_count() <= most_characters
    and unicode.trim(it) == it
    and not it.chars.any(ends_a_line)

// `box` is none until it's first changed, and is then as she gave it.
pub data OwnRequest { name: Name, box: Request? = none, times: Times = 1 }

pub type Roster {
  fixed_times: [Times; fixed_count] = [1; fixed_count],
  pub readonly own: List<OwnRequest>,
}
  claim 1 <= @own.size <= most_requests

  // No two readers have the same name.
  claim every request in @own { not is_fixed_name(request.name) }
  // allow(slow-guard): The first claim leaves at most six to compare.
  claim every later in 0..@own.size {
    every earlier in 0..later { @own[earlier].name != @own[later].name }
  }

pub Roster is Json

fn is_fixed_name(name: Str) -> Bool {
  Reader.all.any(reader => reader is not :own and reader.label == name)
}

pub fn Roster.new(box: Request? = none) -> Roster {
  Roster { own: [OwnRequest { name: Name(Reader.own.label), box }] }
}

pub fn Roster.size(self) -> Seat { fixed_count + @own.size }

pub fn Roster.seats(self) -> List<Seat> { List.filled_by(@size(), seat => seat) }

pub table reader_in(seat: Seat) -> Reader {
  0    => :map
  1    => :town
  2    => :pacific
  3    => :balloon
  else => :own
}

pub fn Roster.name(self, seat: Seat) -> Text {
  require seat < @size()

  if seat < fixed_count { reader_in(seat).label } else { @own[seat - fixed_count].name }
}

pub fn Roster.seat_of(self, name: Str) -> Seat? {
  claim if result is some(seat) { seat < @size() and @name(seat) == name }
  claim if result is none {
    not is_fixed_name(name) and every request in @own { request.name != name }
  }

  for seat in 0..@size() {
    if @name(seat) == name { return seat }
  }

  none
}

pub fn Roster.times(self, seat: Seat) -> Times {
  require seat < @size()

  if seat < fixed_count { @fixed_times[seat] } else { @own[seat - fixed_count].times }
}

pub fn Roster.set_times(edit self, seat: Seat, times: Times) {
  require seat < @size()
  claim @size() == old @size() and every other in 0..@size() {
    @times(other) == (if other == seat { times } else { (old self).times(other) })
      and @name(other) == (old self).name(other)
      and @box(other) == (old self).box(other)
  }

  if seat < fixed_count {
    @fixed_times[seat] = times
  } else {
    @own[seat - fixed_count].times = times
  }
}

// The box that the curator gave, if it's her request and she has given one.
pub fn Roster.box(self, seat: Seat) -> Request? {
  require seat < @size()

  if seat < fixed_count { none } else { @own[seat - fixed_count].box }
}

pub fn Roster.set_box(edit self, seat: Seat, box: Request) {
  require fixed_count <= seat < @size()

  @own[seat - fixed_count].box = box
}

pub fn Roster.can_add(self) -> Bool { @own.size < most_requests }

pub fn Roster.add(edit self, box: Request) {
  require @can_add()
  claim @fixed_times == old @fixed_times and @own.size == old @own.size + 1
  claim every i, was in old @own { @own[i] == was }
  claim @box(old @size()) == box and @times(old @size()) == 1

  var number = 2
  while @seat_of("Request {number}") is not none { number += 1 }
  @own.push(OwnRequest { name: Name("Request {number}"), box })
}

pub fn Roster.can_remove(self) -> Bool { @own.size > 1 }

pub fn Roster.remove(edit self, seat: Seat) {
  require fixed_count <= seat < @size() and @can_remove()
  claim @fixed_times == old @fixed_times and @own.size == old @own.size - 1
  claim every i, kept in @own {
    kept == (old @own)[if fixed_count + i < seat { i } else { i + 1 }]
  }

  _ = @own.remove(seat - fixed_count)
}

pub type BadName = blank | too_long | several_lines | taken

pub fn Roster.rename(edit self, seat: Seat, typed: Str) {
  require fixed_count <= seat < @size()
  claim if fails { self == old self }
  claim @fixed_times == old @fixed_times and @own.size == old @own.size
  claim if succeeds { @name(seat) == unicode.trim(typed) }
  claim every i, was in old @own {
    @own[i] == if fixed_count + i == seat { OwnRequest { ..was, name: @own[i].name } } else { was }
  }

  name = unicode.trim(typed)
  if name.char_count() == 0 { fail BadName.blank }
  if name.char_count() > most_characters { fail BadName.too_long }
  if name.chars.any(ends_a_line) { fail BadName.several_lines }
  if @seat_of(name) is some(holder) and holder != seat { fail BadName.taken }
  @own[seat - fixed_count].name = Name(name)
}

pub spec fn Roster.differs_just_in_box(self, earlier: Roster, seat: Seat) -> Bool {
  @fixed_times == earlier.fixed_times
    and @own.size == earlier.own.size
    and every i, was in earlier.own {
      @own[i] == if fixed_count + i == seat { OwnRequest { ..was, box: @own[i].box } } else { was }
    }
}
