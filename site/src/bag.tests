// Lengths that leave every strand slack but the one that's named.
pub fn only(strand: Int, length: Length) -> List<Length> {
  List.filled_by(strand_count, i => if i == strand { length } else { 0 })
}

test "a pull tears its own strand and no other" {
  strand = each(0..strand_count)
  var bag = Bag()
  bag.pull(only(strand, 2 * whole))
  for i, other in bag.strands {
    expect other.is_torn == (i == strand) and other.rest == whole
  }

  expect bag.snapped_handles() == if part_of(strand) == :handle { 1 } else { 0 }
  expect bag.holes() == if part_of(strand) == :skin { 1 } else { 0 }
}

test "a bag can hang until its second handle snaps" {
  var bag = Bag()
  bag.pull(only(4, 2 * whole))
  expect bag.can_hang() and not bag.has_handle(:left) and bag.has_handle(:right)
  bag.pull(only(32, 2 * whole))
  expect not bag.can_hang() and bag.snapped_handles() == 2
}

test "a handle is as thin as its thinnest strand" {
  var bag = Bag()
  bag.pull(only(1, 1_320_000))
  bag.pull(only(3, 1_620_000))
  expect bag.handle_percent(:left) == 79 and bag.handle_percent(:right) == 100
  bag.pull(only(36, 2 * whole))
  expect bag.handle_percent(:right) is none
}

expect panel_behind(5) == 37 and panel_behind(7) == 37 and panel_behind(31) == 45
