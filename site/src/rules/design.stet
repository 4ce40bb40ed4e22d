// The designer's choices. Everything else on the page is worked out from these.
import json { Json }
import ./catalog { Dye, Feather, Frame, Stock, Tip, Trimming }

pub const max_rings = 6
pub const max_colors = 8
pub const min_sockets = 3
pub const max_sockets = 61
pub const max_band = 8
pub const max_lean = 30

pub type SocketCount = Int where min_sockets <= it <= max_sockets
pub type Length = Int where 15 <= it <= 130
pub type Band = Int where 1 <= it <= max_band
pub type Lean = Int where 0 <= it <= max_lean
pub type Colors = List<Dye> where 1 <= it.size <= max_colors
pub type Rings = List<Ring> where 1 <= it.size <= max_rings
pub type OwnCount = Int where 0 <= it <= 9_999_999
pub type OwnCounts = Map<Stock, OwnCount>

// The outline that a ring's tips are cut to.
pub table Edge | label: Str {
  smooth       | "Smooth"
  staggered    | "Staggered"
  points       | "Points"
}

pub data Ring {
  feather: Feather,
  sockets: SocketCount,
  // Lengths change evenly from the center to each end. A symmetrical design ignores the right one.
  left_length: Length,
  center_length: Length,
  right_length: Length,
  colors: Colors,
  // How many plumes in a row get each color of the sequence.
  band: Band = 1,
  edge: Edge = :smooth,
  tip: Tip = :bare,
  // The plumes that were colored by hand, by their socket's place.
  painted: Map<Int, Dye> = Map(),
}

pub data Design {
  name: Text,
  frame: Frame,
  // The first ring is the innermost, and the nearest to the wearer.
  rings: Rings,
  is_symmetrical: Bool = true,
  // How many degrees the fan leans back from upright.
  lean: Lean = 10,
  trimmings: List<Trimming> = [],
  // The bundles that were typed on lines of the dye order. A count outlasts its line.
  own_counts: OwnCounts = Map(),
}

pub Edge is Json
pub Ring is Json
pub Design is Json

// A ring whose two ends have the same length.
pub fn Ring.new(
  feather: Feather,
  sockets: SocketCount,
  center: Length,
  ends: Length,
  colors: Colors,
) -> Ring {
  Ring { feather, sockets, left_length: ends, center_length: center, right_length: ends, colors }
}

// The nearest length that this ring's feather comes in.
pub fn Ring.available(self, length: Int) -> Length {
  length.clamp(@feather.shortest, @feather.longest)
}

pub fn Design.title(self) -> Str {
  if @name.is_blank() { "Untitled" } else { @name.trim() }
}

// A file can list a trimming twice, but it's only worn once.
pub fn Design.worn_trimmings(self) -> List<Trimming> {
  claim every trimming: Trimming { result.has(trimming) == @trimmings.has(trimming) }

  Trimming.all.filter(trimming => @trimmings.has(trimming))
}

pub fn Design.set_trimming(edit self, trimming: Trimming, is_worn: Bool) {
  @trimmings.retain(other => other != trimming)
  if is_worn { @trimmings.push(trimming) }
}

// The new ring goes outside the others, and starts as a copy of the last one in another color.
pub fn Design.add_ring(edit self) {
  claim every ring in @rings[old @rings.size..] { ring.painted.is_empty() }

  if @rings.size == max_rings { return }
  last = @rings[@rings.size - 1]
  @rings.push(Ring { ..last, colors: [last.unused_dye()], painted: Map() })
}

pub fn Design.remove_ring(edit self, index: Int) {
  if @rings.size > 1 { _ = @rings.remove(index) }
}

// Colors one plume by hand, along with its twin if the design is symmetrical.
pub fn Design.paint(edit self, ring: Int, place: Int, dye: Dye) {
  @rings[ring].painted[place] = dye
  if @is_symmetrical { @rings[ring].painted[-place] = dye }
}

pub fn Design.clear_paint(edit self) {
  claim every ring in @rings { ring.painted.is_empty() }

  for edit ring in @rings { ring.painted = Map() }
}

// With none, the line goes back to the page's count.
pub fn Design.set_own_count(edit self, stock: Stock, count: OwnCount?) {
  claim @own_counts.get(stock) == count
  claim every other: Stock {
    other == stock or @own_counts.get(other) == (old @own_counts).get(other)
  }

  claim identical(self, Design { ..old self, own_counts: @own_counts })

  if count is some(typed) { @own_counts[stock] = typed } else { @own_counts.swap_remove(stock) }
}

pub fn Ring.set_both_ends(edit self, length: Length) {
  (@left_length, @right_length) = (length, length)
}

pub fn Ring.add_color(edit self) {
  if @colors.size < max_colors { @colors.push(@unused_dye()) }
}

pub fn Ring.remove_color(edit self, index: Int) {
  if @colors.size > 1 { _ = @colors.remove(index) }
}

fn Ring.unused_dye(self) -> Dye {
  Dye.all.first_where(dye => not @colors.has(dye)) else panic("there are more dyes than a ring has")
}
