import math { tau }
import shading { direction, vec2 }
import ./dent { Dent }
import ./helpers/doughs { in_deep_dough, stroke }

fn opened_for_a_minute(steps_a_second: Int) -> Cut {
  path = List.filled_by(30, k => vec2(335 + F32(k) * 0.4, F32(k * k) * 0.002))
  var slash = in_deep_dough(path)[0]
  seconds = 1 / F32(steps_a_second)
  for _ in 0..60 * steps_a_second { slash.follow(Flow([slash.swell(seconds)], 640), seconds) }
  slash
}

fn area(slash: Cut) -> F32 {
  var sum: F32 = 0
  for link in slash.line.links() {
    sum += (link.to.at - link.from.at).length() * (link.from.half_width + link.to.half_width)
  }

  sum
}

test "a leaf opens as wide on a fast screen as on a slow one" {
  (slow, fast) = (area(opened_for_a_minute(2)), area(opened_for_a_minute(144)))
  expect slow > 200 and 0.95 < fast / slow < 1.05
}

test "a path that leaves the dough and comes back makes two cuts, and a graze makes none" {
  path = List.filled_by(40, k => vec2(F32(k), 0))
  cuts = along_path(path, List.filled_by(40, k => if k <= 10 or 15 <= k <= 16 or k >= 20 {
    F32(1)
  } else {
    -1
  }))

  expect cuts.map(slash => slash.line.length().round()) == [10, 19]
  expect along_path([], []).is_empty()
}

// Shoves the dough at a small cut, again and again. Returns the cut, and where the dough that was
// under its middle has gone.
fn shoved(heading: Vec2, age: F32) -> (Cut, Vec2) {
  path = List.filled_by(9, k => vec2(335 + F32(k) * 0.4, 0))
  var slash = Cut { ..in_deep_dough(path)[0], age }, dents = List<Dent>(), mark = path[4]
  for _ in 0..12 {
    var held = stroke(:knead, [mark - heading * 22, mark + heading * 3])
    for _ in 0..40 {
      touch = if held.step(0.017) is :touch(finger) { some(finger) } else { none }
      motion = Flow(dent.step(edit dents, touch, 0.017), 640)
      slash.follow(motion, 0.017)
      mark = motion.carry(mark)
    }
  }

  (slash, mark)
}

test "a cut that's squashed from its end or its side still shows, and goes with the dough" {
  (slash, mark) = shoved(each(vec2(1, 0), vec2(0, 1)), each(0, 120))
  expect slash.line.length() >= 2.5 and area(slash) > 0.5
  expect (mark - vec2(337, 0)).length() > 50
  expect slash.line.knots.any(knot => (knot.at - mark).length() < 1.5)
}

// The corners are anywhere on a stretch that has no rocks.
test "every part of a stroke that's on dough is cut, however long it is" (corners: List<(u8, i8)>) {
  places = corners[..min(corners.size, 12)].map(((x, y)) => vec2(F32(x) - 300, F32(y)))
  var cuts = in_deep_dough(stroke(:slash, [vec2(-400, 0)] + places).path)
  for edit slash in cuts { slash.follow(Flow([], 640), 0.017) }

  // A cut rounds off the corners.
  lines = strand.Tangle(cuts.flat_map(slash => slash.line.links()), 9)
  for place in places { expect (lines.nearest(place).at - place).length() < 5 }
}

// The cut that a stroke makes, a minute later.
fn drawn_through(places: [Vec2]) -> Cut {
  var slash = in_deep_dough(stroke(:slash, places).path)[0]
  for _ in 0..120 { slash.follow(Flow([slash.swell(0.5)], 640), 0.5) }
  slash
}

fn half_widths(slash: Cut) -> List<F32> { slash.line.knots.map(knot => knot.half_width) }

test "a ring of any size keeps a hole and has no gap, even if it's gone round twice" {
  (radius, turns) = (each(F32(3), 9, 20), each(F32(1), 1.2, 2))
  if radius * turns * tau > 160 { return }

  middle = vec2(340, 30)
  ring =
    drawn_through(List.filled_by(61, k => middle + direction(F32(k) / 60 * turns * tau) * radius))
  lines = strand.Tangle(ring.line.links(), 99)
  edge = lines.nearest(middle)
  expect (edge.at - middle).length() - edge.half_width > radius / 2
  for k in 0..36 {
    around = middle + direction(F32(k) / 36 * tau) * (edge.at - middle).length()
    expect (lines.nearest(around).at - around).length() < lines.nearest(around).half_width
  }
}

test "a slash keeps its wide leaf, though it's shaky, bowed, hooked or gone over again" {
  strokes: List<List<Vec2>> = [
    List.filled_by(11, k => vec2(F32(k) * 3, F32(k % 2) * 1.5)),
    List.filled_by(11, k => direction(F32(k) * 0.15) * 20),
    [vec2(0, 0), vec2(30, 0), vec2(27, 3)],
    [vec2(0, 0), vec2(20, 0), vec2(0, 1)],
  ]

  slash = drawn_through(strokes[each(0..4)].map(at => at + vec2(325, 20)))
  expect half_widths(slash).max() is some(widest) and widest > 6
  expect half_widths(slash)[0] == 0
}

test "a stroke is cut every 160 paces, and right to its end" {
  places = each(10..820)
  path = List.filled_by(places, k => vec2(F32(k) * 0.4, 0))
  lengths = in_deep_dough(path).map(slash => slash.line.length())
  expect lengths.size > 0 and lengths.sum() > F32(places - 1) * 0.4 - 2
  expect lengths[..lengths.size - 1].all(length => length > 159)
    and lengths.all(length => length < 163)
}

test "four paces of stroke make a cut, however it bends" (angle: u8) {
  corner = vec2(340, 0)
  places = [corner - vec2(2, 0), corner, corner + direction(F32(angle) / 256 * tau) * 2.4]
  expect in_deep_dough(stroke(:slash, places).path).size == 1
}
