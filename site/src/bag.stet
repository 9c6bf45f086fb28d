// The plastic of one bag, seen from the side.
//
// Its outline is a chain of strands, which runs down the left handle, round the skin and up the
// right handle. The bag's front and back are panels, each of which bridges a few strands of skin,
// so torn skin is only a hole until the panel behind it tears too. A last strand spans the mouth.
import ./plastic { Length, Strand, whole }

pub const handle_strands = 5
pub const skin_strands = 27
pub const strands_per_panel = 3

pub const skin_start = handle_strands
pub const skin_end = skin_start + skin_strands
pub const outline_end = skin_end + handle_strands
pub const mouth = outline_end + skin_strands / strands_per_panel
pub const strand_count = mouth + 1

pub type Part = handle | skin | panel | mouth

pub fn part_of(strand: Int) -> Part {
  if strand == mouth { return :mouth }
  if strand >= outline_end { return :panel }
  if skin_start <= strand < skin_end { :skin } else { :handle }
}

// The panel that's behind a strand of skin.
pub fn panel_behind(strand: Int) -> Int { outline_end + (strand - skin_start) / strands_per_panel }

pub table Side | first_strand: u8 | sign: F64 {
  left         | 0                | -1.0
  right        | 32               | 1.0
}

expect Side.right.first_strand == skin_end and strand_count == 47

pub type Bag { pub readonly strands: List<Strand> }
  claim @strands.size == strand_count
  claim every method { @follows(old self) }

pub fn Bag.new() -> Bag {
  claim every strand in result.strands { strand.rest == whole and not strand.is_torn }

  Bag { strands: List.filled(strand_count, Strand()) }
}

// Whether this could be the same bag later on: no strand has shrunk or mended.
pub spec fn Bag.follows(self, earlier: Bag) -> Bool {
  every i in 0..strand_count { @strands[i].follows(earlier.strands[i]) }
}

// Whether each strand has torn, stretched or sprung back since `earlier`, as its own length
// requires.
pub spec fn Bag.wore_by(self, earlier: Bag, lengths: [Length]) -> Bool {
  lengths.size == strand_count
    and every i, was in earlier.strands { @strands[i].wore_by(was, lengths[i]) }
}

// Holds each strand at its own length for one tick.
pub fn Bag.pull(edit self, lengths: [Length]) {
  require lengths.size == strand_count
  claim @wore_by(old self, lengths)

  for i in 0..strand_count { @strands[i].pull(lengths[i]) }
}

pub fn Bag.handle(self, side: Side) -> [Strand] {
  first = Int(side.first_strand)
  @strands[first..first + handle_strands]
}

pub fn Bag.has_handle(self, side: Side) -> Bool { @handle(side).all(strand => not strand.is_torn) }

// The handle to go by, for a bag that can hang. The tip of a snapped one lies wherever it fell.
pub fn Bag.whole_handle(self) -> Side {
  if @has_handle(:left) { :left } else { :right }
}

pub fn Bag.can_hang(self) -> Bool {
  spec left_is_whole = every i in 0..skin_start { not @strands[i].is_torn }
  spec right_is_whole = every i in skin_end..outline_end { not @strands[i].is_torn }
  claim result == (left_is_whole or right_is_whole)

  @has_handle(:left) or @has_handle(:right)
}

pub fn Bag.snapped_handles(self) -> Int { Side.all.count(side => not @has_handle(side)) }

pub fn Bag.holes(self) -> Int {
  @strands[skin_start..skin_end].count(strand => strand.is_torn)
}

// Whether it has both handles and no hole.
pub fn Bag.is_sound(self) -> Bool { @strands[..outline_end].all(strand => not strand.is_torn) }

// How thick a handle is at its thinnest, as a percentage of a new one. It's none once it has
// snapped.
pub fn Bag.handle_percent(self, side: Side) -> Int? {
  if not @has_handle(side) { return none }
  thinnest = try @handle(side).map(strand => strand.thickness()).min()
  thinnest * 100 / whole
}
