// Where a diary's entries are pinned, on the fronts of their stalls.
import ./art/town { center_at }
import ./diary { Entry }
import ./rules/people { places }

pub const half_height = 13

// The middle of a stall's front is this far down the street's picture.
const front = 246

// A row reaches this far to each side of a stall's middle.
const reach = 84

type HalfWidth = Int where half_height <= it < reach

pub data Pin { x: Int, y: Int, half_width: Int, entry_count: Int = 1 }

// The pin for each entry in turn. Entries that share a pin each get a copy of it.
pub fn pins_of(diary: [Entry], shown: Int) -> List<Pin> {
  half_width: HalfWidth = half_height + 4 * max("{diary.size}".size - 2, 0)
  counts = count_by_place(diary)
  passed = count_by_place(diary[..shown + 1])
  var pins = List<Pin>(), placed = List.filled(places.size, 0)
  for entry in diary {
    at = entry.place.position()
    pin = pin_for(placed[at], counts[at], max(passed[at] - 1, 0), half_width)
    pins.push(Pin { ..pin, x: center_at(entry.place) + pin.x, y: front + pin.y })
    placed[at] += 1
  }

  pins
}

fn count_by_place(entries: [Entry]) -> List<Int> {
  places.map(place => Int(entries.count(entry => entry.place == place)))
}

// A stall has room for two rows. If its `count` entries need more, the upper row has the `latest`
// that the replay has reached and its neighbors, and one wide pin below stands for all the rest.
// The pin's position is measured from the middle of the stall's front.
fn pin_for(place: Size, count: Size, latest: Size, half_width: HalfWidth) -> Pin {
  require place < count and latest < count

  // The pin is on the stall's front, which is 176 by 68, and the latest entry has its own.
  claim result.x.abs() + result.half_width <= 88 and result.y.abs() + half_height <= 34
  claim place != latest or result.entry_count == 1

  per_row = reach / (half_width + 1)
  if count <= per_row { return pin_in_row(place, count, 0, half_width) }
  if count <= 2 * per_row {
    if place < per_row { return pin_in_row(place, per_row, -16, half_width) }
    return pin_in_row(place - per_row, count - per_row, 16, half_width)
  }

  first = min(latest - latest % per_row, count - per_row)
  if 0 <= place - first < per_row { return pin_in_row(place - first, per_row, -16, half_width) }
  Pin { x: 0, y: 16, half_width: 70, entry_count: count - per_row }
}

fn pin_in_row(place: Int, count: Int, y: Int, half_width: Int) -> Pin {
  Pin { x: (2 * place - (count - 1)) * min(half_width + 4, reach / count), y, half_width }
}

// Two entries at a stall either share a pin that stands for several, or have pins with room
// between.
pub proof fn no_pin_covers_another(a: Size, b: Size, count: Size, latest: Size, half: HalfWidth) {
  require a < b < count and latest < count

  spec one = pin_for(a, count, latest, half)
  spec other = pin_for(b, count, latest, half)
  claim (one == other and one.entry_count > 1)
    or (one.x - other.x).abs() > one.half_width + other.half_width
    or (one.y - other.y).abs() > 2 * half_height
}
