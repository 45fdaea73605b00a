// The locks still to cut, and the clippings adrift. Distances are in the shop picture's units.
import math { pi }

pub const room_width = 720.0
pub const room_height = 440.0
pub const head = Point { x: 360.0, y: 212.0 }

// The angles, in degrees from straight up, at which uncut hair floats away from the head.
pub const lock_angles = [-78.0, -52.0, -26.0, 0.0, 26.0, 52.0, 78.0]

const lock_length = 108.0
const scissor_reach = 64.0
const catching_reach = 42.0
const wall_margin = 24.0
const launch_speed = 300.0
const drift_speed = 26.0

// Each lock comes off as two clippings, which fly off at these angles to it.
const scatter = [-24.0, 31.0]

// A clipping gets this long to escape, or the snip that freed it would catch it too.
const head_start_seconds = 0.45

pub data Point { x: F64, y: F64 }

fn Point.distance_to(self, other: Point) -> F64 { (@x - other.x).hypot(@y - other.y) }

fn Point.moved(self, degrees: F64, distance: F64) -> Point {
  radians = degrees * pi / 180.0
  Point { x: @x + radians.sin() * distance, y: @y - radians.cos() * distance }
}

pub data Clipping { key id: Int, at: Point, heading: F64, age: F64 = 0.0 }

pub type Haircut {
  pub readonly locks: List<F64> = lock_angles,
  pub readonly clippings: List<Clipping> = [],
  pub readonly caught: Int = 0,
}

pub const total_clippings: Int = lock_angles.size * scatter.size

pub fn Haircut.new() -> Haircut { Haircut {} }

pub fn Haircut.is_done(self) -> Bool { @caught == total_clippings }

// The first line comes at once, and the second with the first clipping that's caught.
pub fn Haircut.lines_spoken(self, line_count: Size) -> Int {
  min(line_count, 1 + (@caught * (line_count - 1)).ceil_div(total_clippings))
}

// Cuts the nearest lock, and returns false if there's none in reach.
pub fn Haircut.snip(edit self, at: Point) -> Bool {
  lock = @locks.min_by(angle => tip_of(angle).distance_to(at)) else return false
  if tip_of(lock).distance_to(at) > scissor_reach { return false }
  @locks.retain(angle => angle != lock)
  for turn in scatter {
    id = @caught + @clippings.size
    @clippings.push(Clipping { id, at: tip_of(lock), heading: lock + turn })
  }

  true
}

fn tip_of(lock: F64) -> Point { head.moved(lock, lock_length) }

// Catches the clippings that are in reach, and returns false if there are none.
pub fn Haircut.sweep(edit self, at: Point) -> Bool {
  adrift = @clippings.size
  @clippings.retain(it => it.age < head_start_seconds or it.at.distance_to(at) > catching_reach)
  @caught += adrift - @clippings.size
  @clippings.size < adrift
}

// One step of the haircut for someone who isn't pointing: it catches what's adrift, and cuts more.
pub fn Haircut.step(edit self) {
  @caught += @clippings.size
  @clippings.clear()
  if @locks.first() is some(lock) { _ = @snip(tip_of(lock)) }
}

pub fn Haircut.drift(edit self, seconds: F64) {
  for edit clipping in @clippings { clipping.drift(seconds) }
}

fn Clipping.drift(edit self, seconds: F64) {
  speed = drift_speed + launch_speed * (-2.0 * @age).exp()
  next = @at.moved(@heading, speed * seconds)
  @age += seconds
  if not (wall_margin <= next.x <= room_width - wall_margin) {
    @heading = -@heading
  } else if not (wall_margin <= next.y <= room_height - wall_margin) {
    @heading = 180.0 - @heading
  } else {
    @at = next
  }
}
