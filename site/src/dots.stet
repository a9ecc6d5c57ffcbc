// Lays programs out as stacks of dots, by where each usually closes against the student's rank.
import ./catalog/programs { Program }
import ./listing { Listing }
import ./rules/outlook { Outlook }

pub const width = 1000.0
pub const floor = 96.0

const pitch = 11.0

pub data Dot { key program: Program, outlook: Outlook, x: F64, y: F64 }

// The student's rank is in the middle, and programs with room to spare are on its left. The scale
// is widest near the middle, where the differences matter, and never runs off either end.
pub fn x_of(room: F64) -> F64 { width / 2.0 * (1.0 - room / (room.abs() + 1.5)) }

// A program whose years are all missing has no place on the scale, and gets no dot.
pub fn lay_out(listings: [Listing]) -> List<Dot> {
  var stacks = Map<Int, List<Listing>>()
  for listing in listings {
    offset = x_of(listing.usual_room() else continue) - width / 2.0
    column = (offset / pitch).floor().to_int() else panic("a room is finite")
    stacks.get_or_insert(column, []).push(copy listing)
  }

  // The dots overlap if the tallest stack wouldn't fit otherwise.
  tallest = stacks.values().map(stack => stack.size).max() else 1
  rise = min(pitch, (floor - pitch) / F64(tallest))

  var placed = List<Dot>()
  for column, stack in stacks {
    x = width / 2.0 + (F64(column) + 0.5) * pitch
    for level, listing in stack {
      y = floor - pitch / 2.0 - F64(level) * rise
      placed.push(Dot { program: listing.program, outlook: listing.outlook, x, y })
    }
  }

  // A steady order lets each dot glide to its new place.
  placed.sorted_by(dot => (Int(dot.program.college), Int(dot.program.subject)))
}
