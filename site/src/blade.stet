// Turns a blade's stroke into cuts, wherever it was on dough. cut.stet then opens them.
import shading { Vec2 }
import ./cut { Cut }
import ./strand { Knot, Strand }

// A blade's path is a row of places, this many paces apart.
pub const spacing: F32 = 0.4

// A cut's knots couldn't follow a stroke of more paces than this, so another cut carries on.
const longest_cut: F32 = 160

// The grid blurs the dough's very edge, and would leave a tip that was there over the sea. So a tip
// draws back toward `firm_depth`, by up to this many paces, if the cut can spare them.
const furthest_retreat: F32 = 1.2
const firm_depth: F32 = 0.35

// A new cut is about as wide as the line that picture.stet draws under the blade. That's a little
// more than the `hair` that cut.stet lets one be squashed to.
const first_half_width: F32 = 0.3

fn places_in(paces: F32) -> Int { (paces / spacing).round().to_int_clamped() }

const most_places = places_in(longest_cut)

// It takes this many to reach from one end of the shortest cut to the other.
const fewest_places = (cut.shortest / spacing).ceil().to_int_clamped() + 1

// Four paces of dough always have enough places for a cut. And a tip stops within two paces of the
// edge, though the first place on the dough may be a whole spacing inside it.
expect places_in(4) > fewest_places
expect spacing + furthest_retreat < 2

// `depths` has the dough's depth at each place of the path.
pub fn cuts_along(path: [Vec2], depths: [F32]) -> List<Cut> {
  spans_on_dough(depths)
    .flat_map(span => span.back_from_edges(depths).pieces())
    .filter_map(piece => Cut.along(steady_line(path[piece.start..piece.end])))
}

// The places of a path from `start` up to `end`.
data Span { start: Int, end: Int }

fn Span.size(self) -> Int { @end - @start }

// A depth isn't a distance from the edge. The whole of a fold can be shallow, and is dough still.
fn spans_on_dough(depths: [F32]) -> List<Span> {
  var found = List<Span>(), start = 0
  for end in 0..=depths.size {
    if end < depths.size and depths[end] > 0 { continue }
    if start < end { found.push(Span { start, end }) }
    start = end + 1
  }

  found
}

// A tip that's at an end of the path was put there by the hand, and stays.
fn Span.back_from_edges(self, depths: [F32]) -> Span {
  var span = self
  for _ in 0..places_in(furthest_retreat) {
    if span.size() > fewest_places and span.start > 0 and depths[span.start] <= firm_depth {
      span.start += 1
    }

    if span.size() > fewest_places
        and span.end < depths.size
        and depths[span.end - 1] <= firm_depth {
      span.end -= 1
    }
  }

  span
}

// There's a piece for each cut. A stub that's too short for one stays with the piece before.
fn Span.pieces(self) -> List<Span> {
  var pieces = List<Span>(), rest = self
  while rest.size() >= most_places + fewest_places {
    pieces.push(Span { start: rest.start, end: rest.start + most_places })
    rest.start += most_places
  }

  pieces + [rest]
}

fn steady_line(places: [Vec2]) -> Strand {
  var line = Strand { knots: places.map(at => Knot { at, half_width: first_half_width }) }

  // An unsteady hand would give the leaf kinks. But a short, bent stroke isn't smoothed away.
  for _ in 0..40 {
    var smoother = line
    smoother.smooth()
    if smoother.length() < cut.shortest { break }
    line = smoother
  }

  line.measure()
  line
}
