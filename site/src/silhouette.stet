// The shape of a bag's plastic, as it's painted.
import ./bag { skin_end, skin_start }
import ./geometry { Vec }
import ./lining
import ./net { Net }

// The top edge is a curve, in this many straight pieces.
const top_pieces = 12

// The back shows above the front, so it's the whole of the bag.
pub fn back(net: Net) -> List<Vec> { edge(net) + top_edge(net, 0.25) }

pub fn front(net: Net) -> List<Vec> { edge(net) + top_edge(net, 0.7) }

// The bag's outline, which takes a ragged bite inward wherever the skin has torn.
fn edge(net: Net) -> List<Vec> {
  var points: List<Vec> = [net.at(skin_start)]
  knots = net.skin_knots()
  for i, next in knots[1..] {
    knot = knots[i]
    if net.springs[knot].is_torn {
      along = net.at(next) - net.at(knot)
      inward = -along.perpendicular().normalize_or_zero() * min(2.0 + along.length() * 0.5, 9.0)
      for (share, depth) in [(0.05, 0.7), (0.3, 0.5), (0.45, 1.0), (0.65, 0.55), (0.9, 0.8)] {
        points.push(net.at(knot) + along * share + inward * depth)
      }
    }

    points.push(net.at(next))
  }

  points
}

// It sags between the handles, toward a point that's a share of the way to the bag's middle.
fn top_edge(net: Net, sag: F64) -> List<Vec> {
  (start, end) = (net.at(skin_end), net.at(skin_start))
  dip = start.mix(end, 0.5).mix(lining.middle(net), sag)
  List.filled_by(top_pieces, piece => {
    share = F64(piece + 1) / F64(top_pieces)
    start.mix(dip, share).mix(dip.mix(end, share), share)
  })
}
