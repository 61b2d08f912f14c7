// How a cut opens. blade.tests has where a stroke makes one.
import math { tau }
import shading { direction, vec2 }
import ./coast
import ./dent { Dent }
import ./dough { Dough }
import ./helpers/doughs { in_deep_dough, risen_for, stroke, wait_on, work }
import ./helpers/measures { covers, has_cuts_on_dough, width_of }
import ./strand { Tangle }

fn opened_for_a_minute(steps_a_second: Int) -> Cut {
  path = List.filled_by(30, k => vec2(335 + F32(k) * 0.4, F32(k * k) * 0.002))
  var slash = in_deep_dough(path)[0]
  seconds = 1 / F32(steps_a_second)
  for _ in 0..60 * steps_a_second { slash.follow(Flow([slash.swell(seconds)], 640), seconds) }
  slash
}

fn area(slash: Cut) -> F32 {
  var sum: F32 = 0
  for link in slash.line.links() {
    sum += (link.to.at - link.from.at).length() * (link.from.half_width + link.to.half_width)
  }

  sum
}

test "a leaf opens as wide on a fast screen as on a slow one" {
  (slow, fast) = (area(opened_for_a_minute(2)), area(opened_for_a_minute(144)))
  expect slow > 200 and 0.95 < fast / slow < 1.05
}

// Shoves the dough at a small cut, again and again. Returns the cut, and where the dough that was
// under its middle has gone.
fn shoved(heading: Vec2, age: F32) -> (Cut, Vec2) {
  path = List.filled_by(9, k => vec2(335 + F32(k) * 0.4, 0))
  var slash = Cut { ..in_deep_dough(path)[0], age }, dents = List<Dent>(), mark = path[4]
  for _ in 0..12 {
    var held = stroke(:knead, [mark - heading * 22, mark + heading * 3])
    for _ in 0..40 {
      touch = if held.step(0.017) is :touch(finger) { some(finger) } else { none }
      motion = Flow(dent.step(edit dents, touch, 0.017), 640)
      slash.follow(motion, 0.017)
      mark = motion.carry(mark)
    }
  }

  (slash, mark)
}

test "a cut that's squashed from its end or its side still shows, and goes with the dough" {
  (slash, mark) = shoved(each(vec2(1, 0), vec2(0, 1)), each(0, 120))
  expect slash.line.length() >= 2.5 and area(slash) > 0.5
  expect (mark - vec2(337, 0)).length() > 50
  expect slash.line.knots.any(knot => (knot.at - mark).length() < 1.5)
}

// The cut that a stroke makes, a minute later.
fn drawn_through(places: [Vec2]) -> Cut {
  var slash = in_deep_dough(stroke(:slash, places).path)[0]
  for _ in 0..120 { slash.follow(Flow([slash.swell(0.5)], 640), 0.5) }
  slash
}

fn half_widths(slash: Cut) -> List<F32> { slash.line.knots.map(knot => knot.half_width) }

test "a ring of any size keeps a hole and has no gap, even if it's gone round twice" {
  (radius, turns) = (each(F32(3), 9, 20), each(F32(1), 1.2, 2))
  if radius * turns * tau > 160 { return }

  middle = vec2(340, 30)
  ring =
    drawn_through(List.filled_by(61, k => middle + direction(F32(k) / 60 * turns * tau) * radius))
  lines = Tangle(ring.line.links(), 99)
  edge = lines.nearest(middle)
  expect (edge.at - middle).length() - edge.half_width > radius / 2
  for k in 0..36 {
    around = middle + direction(F32(k) / 36 * tau) * (edge.at - middle).length()
    expect (lines.nearest(around).at - around).length() < lines.nearest(around).half_width
  }
}

test "a slash keeps its wide leaf, though it's shaky, bowed, hooked or gone over again" {
  strokes: List<List<Vec2>> = [
    List.filled_by(11, k => vec2(F32(k) * 3, F32(k % 2) * 1.5)),
    List.filled_by(11, k => direction(F32(k) * 0.15) * 20),
    [vec2(0, 0), vec2(30, 0), vec2(27, 3)],
    [vec2(0, 0), vec2(20, 0), vec2(0, 1)],
  ]

  slash = drawn_through(strokes[each(0..4)].map(at => at + vec2(325, 20)))
  expect half_widths(slash).max() is some(widest) and widest > 6
  expect half_widths(slash)[0] == 0
}

test "a nick in fresh dough gradually opens into an enormous leaf, which stays on the dough" {
  set_time_limit(5m)
  var dough = risen_for(9)
  work(edit dough, :slash, [vec2(22, -8), vec2(38, 20)])
  expect dough.cuts.size == 1 and dough.cuts[0].line.length() < 9
  wait_on(edit dough, 2)
  expect width_of(dough.cuts[0]) < 2
  wait_on(edit dough, 70)

  grown = dough.cuts[0]
  expect grown.line.length() > 40 and width_of(grown) > 15
  expect grown.line.knots[0].half_width == 0
  expect grown.line.knots.all(knot => covers(dough, knot.at))
}

test "a twisted leaf is drawn out into a thin swirl, and stays on the dough" {
  set_time_limit(5m)
  var dough = risen_for(60)
  work(edit dough, :slash, [vec2(20, 3), vec2(50, 3)])
  wait_on(edit dough, 20)
  before = copy dough.cuts[0]
  work(edit dough, :twist, [vec2(25, 3)], tenths: 50)

  after = dough.cuts[0]
  expect after.line.length() > before.line.length() * 2 and width_of(after) < width_of(before) * 0.7
  expect after.line.knots.all(knot => covers(dough, knot.at))
}

test "a cut that's wound into a thin wisp keeps the dough that it's on" {
  set_time_limit(5m)
  var dough = risen_for(25)
  work(edit dough, :slash, [vec2(35, -30), vec2(45, 3)])
  work(edit dough, :twist, [vec2(40, -20)], tenths: 170)
  expect dough.cuts[0].line.length() > 100 and has_cuts_on_dough(dough)
}

// Whether there's dough at a place, with no cut within half a pace.
fn is_uncut(dough: Dough, at: Vec2) -> Bool {
  knot = Tangle(dough.cut_links(), 30).nearest(at)
  covers(dough, at) and (knot.at - at).length() > knot.half_width + 0.5
}

// Halfway up a W, there's a stretch of uncut dough between each two of its four legs.
fn has_three_notches(dough: Dough, letter: Cut) -> Bool {
  knots = letter.line.knots
  (west, east, y) = (knots[0].at.x, knots[knots.size - 1].at.x, letter.line.center().y)
  row = List.filled_by(100, k => is_uncut(dough, vec2(west + (east - west) * F32(k) / 99, y)))
  legs = List.filled_by(100, k => not row[k] and (k == 0 or row[k - 1]))
  legs.count(is_start => is_start) == 4
}

test "a minute after they're cut, a ring is a ring, a W is a W and a nick is a wide leaf" {
  set_time_limit(5m)
  var dough = risen_for(70)
  work(edit dough, :slash, List.filled_by(37, k => vec2(30, 4) + direction(F32(k) / 36 * tau) * 9))
  work(edit dough, :slash, List.filled_by(5, k => vec2(52 + F32(k) * 7.5, F32(k % 2) * 14)))
  work(edit dough, :slash, [vec2(98, 7), vec2(106, 10)])
  wait_on(edit dough, 60)

  [ring, letter, nick] = dough.cuts else panic("there should be three cuts")
  middle = ring.line.center()
  for k in 0..24 {
    outward = direction(F32(k) / 24 * tau)
    expect is_uncut(dough, middle + outward * 4) and not is_uncut(dough, middle + outward * 9)
  }

  expect ring.line.knots.all(knot => 2 < knot.half_width < 4)
  expect ring.line.links().all(link => link.from.heading.dot(link.to.heading) > 0.97)
  expect has_three_notches(dough, letter) and width_of(letter) > 2
  expect width_of(nick) > 7 and width_of(nick) > nick.line.length() * 0.33
}

test "a W that's cut before the dough has risen keeps its notches as it grows" {
  set_time_limit(5m)
  var dough = risen_for(each(14, 20))
  corners = List.filled_by(5, k => coast.road_at(16 + F32(k) * 4) + vec2(0, F32(k % 2) * 7 - 3.5))
  work(edit dough, :slash, corners)
  wait_on(edit dough, 60)
  expect dough.cuts.size == 1 and has_three_notches(dough, dough.cuts[0])
}
