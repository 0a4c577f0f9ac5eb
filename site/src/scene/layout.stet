// Where things are in the picture of the mound.
import math { pi }
import ../point { Point }
import ../puzzles/mounds { Mound }
import ../rules/sun { Door, last_turn }
import ../spots { Spot }

pub const width = 900.0
pub const height = 790.0
pub const water_level = 752.0

pub fn door_mouth(door: Door) -> Point {
  match door {
    :east => Point(166, 256)
    :top => Point(450, 126)
    :west => Point(734, 256)
  }
}

// The sun crosses from left to right, and is highest between the two middle turns.
pub fn sun_position(turn: Int) -> Point {
  angle = (F64(turn) - F64(last_turn + 1) / 2.0) * pi / 15.5
  Point(width / 2.0 + 420.0 * angle.sin(), 390.0 - 345.0 * angle.cos())
}

// A tunnel's course, which bows a little so that it looks dug.
pub data Course { start: Point, bend: Point, end: Point, is_shaft: Bool }

pub fn course(mound: Mound, index: Size) -> Course {
  tunnel = mound.tunnels[index]
  end = mound.chambers[tunnel.to].center
  start = match tunnel.from {
    :chamber(chamber) => mound.chambers[chamber].center
    :door(door) => door_mouth(door)
    :spring => Point(end.x + 110.0, water_level + 12.0)
  }

  halfway = start.toward(end, 0.5)
  bow = if index % 2 == 0 { 0.09 } else { -0.09 }
  bend = Point(halfway.x + (end.y - start.y) * bow, halfway.y - (end.x - start.x) * bow)
  Course { start, bend, end, is_shaft: tunnel.from is not :chamber(_) }
}

pub fn Course.path(self) -> Text {
  "M{@start.x} {@start.y} Q{@bend.x} {@bend.y} {@end.x} {@end.y}"
}

// The middle of the part that shows. A shaft has a chamber over only one of its ends.
pub fn Course.middle(self) -> Point {
  along = if @is_shaft { 0.31 } else { 0.5 }
  @start.toward(@bend, along).toward(@bend.toward(@end, along), along)
}

pub fn Course.degrees(self) -> F64 { (@end.y - @start.y).atan2(@end.x - @start.x) * 180.0 / pi }

pub fn center_of(mound: Mound, spot: Spot) -> Point {
  match spot {
    :chamber(index) => mound.chambers[index].center
    :tunnel(index) => course(mound, index).middle()
  }
}
