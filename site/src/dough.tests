import math { tau }
import random
import shading { Vec2, direction }
import ./hand { Tool }
import ./helpers/doughs { each_real_tick, play, risen_for, stroke, wait_on, work }
import ./helpers/measures {
  area_adrift, covers, has_cuts_on_dough, is_in_one_piece, origin_at, stuck_seeds, width_of,
}
import ./seeds { Kind }

fn width_at(dough: Dough, x: F32) -> Int {
  List.filled_by(180, y => vec2(x, F32(y - 90))).count(at => covers(dough, at))
}

test "a ribbon that's narrower than the road rises to three times the road's width" {
  set_time_limit(120s)
  var dough = risen_for(9)
  expect 4 <= width_at(dough, 36) <= 9
  wait_on(edit dough, 60)
  expect 36 <= width_at(dough, 36) <= 70
}

test "a poke dents the dough, which slowly springs back" {
  set_time_limit(120s)
  var dough = risen_for(80)
  (poked, beside) = (vec2(40, 0), vec2(50, 0))
  before = origin_at(dough, beside)
  work(edit dough, :knead, [poked, poked + vec2(3, 0)], tenths: 5)
  expect (origin_at(dough, beside) - before).length() > 2
  wait_on(edit dough, 1)
  expect dough.dents.size == 1 and dough.dents[0].depth > 0.5
  wait_on(edit dough, 14)
  expect dough.dents.is_empty() and (origin_at(dough, beside) - before).length() < 0.6
}

test "a long pull leaves a fold where there was sea" {
  set_time_limit(120s)
  var dough = risen_for(80)
  expect not covers(dough, vec2(70, -42))
  work(edit dough, :knead, [vec2(70, -4), vec2(70, -54)], tenths: 20)
  wait_on(edit dough, 15)
  expect covers(dough, vec2(70, -42)) and not covers(dough, vec2(30, -42))
}

test "a twist on a rock winds the dough round to its far side" {
  set_time_limit(120s)
  var dough = risen_for(30)
  rock = coast.rocks[0]
  far_side = rock.at + vec2(0, rock.radius + 8)
  expect not covers(dough, far_side)
  work(edit dough, :twist, [rock.at + 3], tenths: 28)
  expect covers(dough, far_side) and not covers(dough, rock.at)
}

test "a thin ribbon that's wound up like a clock spring doesn't tear" {
  set_time_limit(5m)
  var dough = risen_for(22)
  work(edit dough, :twist, [vec2(76, -4)], tenths: 150)
  wait_on(edit dough, 20)
  expect is_in_one_piece(dough)
}

test "a strand that a long twist drags against a rock goes round the outside of it" {
  set_time_limit(5m)
  var dough = risen_for(30)
  rock = coast.rocks[0]
  finger = rock.at + vec2(9, -25)
  for _ in 0..25 {
    work(edit dough, :twist, [finger], tenths: 10)
    expect dough.gluten.knots.all(knot => (knot.at - rock.at).length() > rock.radius - 0.01)
    expect not covers(dough, rock.at)
  }

  expect dough.gluten.knots.count(knot => (knot.at - rock.at).length() < rock.radius + 0.1) > 3
  expect is_in_one_piece(dough)
}

test "rough handling never tears the dough, sheds a seed, or takes it past the van" {
  set_time_limit(5m)
  var rng = random.new(each(1, 2, 3, 4)), dough = risen_for(12)
  work(edit dough, :seeds(:poppy), [vec2(0, 0), vec2(50, 9)], tenths: 1)
  seed_count = stuck_seeds(dough).size
  expect seed_count > 30
  for _ in 0..10 {
    from = vec2(F32(rng.float()) * dough.door, F32(rng.float()) * 40 - 15)
    to = vec2(F32(rng.float()) * 200 - 50, F32(rng.float()) * 200 - 100)
    work(edit dough, if rng.below(3) == 0 { :twist } else { :knead }, [from, to], tenths: 20)
    wait_on(edit dough, 2)
    expect is_in_one_piece(dough)
    expect stuck_seeds(dough).count(at => covers(dough, at) and at.x < dough.door) == seed_count
    for y in -80..80 {
      ahead = vec2(dough.door + 2, F32(y))
      expect (origin_at(dough, ahead) - ahead).length() < 0.01
    }
  }
}

test "each seed stays on the very dough that it fell on, as that rises and is twisted" {
  set_time_limit(5m)
  var dough = risen_for(25)
  work(edit dough, :seeds(:poppy), [vec2(25, 5), vec2(40, 5)], tenths: 3)
  fell_at = stuck_seeds(dough)
  fell_on = fell_at.map(at => origin_at(dough, at))
  work(edit dough, :twist, [vec2(30, 0)], tenths: 15)
  wait_on(edit dough, 30)

  now_at = stuck_seeds(dough)
  expect now_at.size == fell_at.size > 150
  expect (now_at[100] - fell_at[100]).length() > 8
  for k, at in now_at { expect (origin_at(dough, at) - fell_on[k]).length() < 0.3 }
}

// No seed of a patch is further than this from the first.
fn span(patch: [Vec2]) -> F32 { patch.map(at => (at - patch[0]).length()).max() else 0 }

test "a twist between a patch of each kind draws both into swirls, and changes neither's count" {
  set_time_limit(5m)
  var dough = risen_for(70)
  work(edit dough, :seeds(:poppy), [vec2(30, 4)], tenths: 20)
  work(edit dough, :seeds(:sesame), [vec2(50, 4)], tenths: 10)
  (poppy, sesame) = (stuck_seeds(dough, kind: :poppy), stuck_seeds(dough, kind: :sesame))
  expect poppy.size == 1200 and sesame.size == 600 and span(poppy) < 10 and span(sesame) < 10
  expect poppy.all(at => at.x < 40) and sesame.all(at => at.x > 40)

  work(edit dough, :twist, [vec2(40, 4)], tenths: 30)
  (dark, pale) = (stuck_seeds(dough, kind: :poppy), stuck_seeds(dough, kind: :sesame))
  expect dark.size == 1200 and pale.size == 600 and span(dark) > 14 and span(pale) > 14
  expect stuck_seeds(dough) == dark + pale
}

fn seeded_and_worked(kind: Kind) -> Dough {
  var dough = risen_for(25)
  work(edit dough, :seeds(kind), [vec2(25, -20), vec2(60, 10)], tenths: 5)
  work(edit dough, :slash, [vec2(35, 3), vec2(65, 12)])
  work(edit dough, :knead, [vec2(55, 8), vec2(62, 50)], tenths: 10)
  work(edit dough, :twist, [vec2(50, 5)], tenths: 10)
  wait_on(edit dough, 10)
  dough
}

test "sesame sticks and moves just as poppy does" {
  set_time_limit(5m)
  poppy = stuck_seeds(seeded_and_worked(:poppy), kind: :poppy)
  expect poppy.size > 150 and stuck_seeds(seeded_and_worked(:sesame), kind: :sesame) == poppy
}

test "seeds don't stick to the sea, or to the road ahead of the van" {
  set_time_limit(120s)
  var dough = risen_for(10)
  jar = Tool.seeds(each(Kind.poppy, Kind.sesame))
  work(edit dough, jar, [vec2(30, -40), vec2(40, -40)], tenths: 2)
  work(edit dough, jar, [coast.road_at(70), coast.road_at(80)], tenths: 2)
  expect dough.seeds.count() == 240 and stuck_seeds(dough).is_empty()
}

test "a nick in fresh dough gradually opens into an enormous leaf, which stays on the dough" {
  set_time_limit(5m)
  var dough = risen_for(9)
  work(edit dough, :slash, [vec2(22, -8), vec2(38, 20)])
  expect dough.cuts.size == 1 and dough.cuts[0].line.length() < 9
  wait_on(edit dough, 2)
  expect width_of(dough.cuts[0]) < 2
  wait_on(edit dough, 70)

  grown = dough.cuts[0]
  expect grown.line.length() > 40 and width_of(grown) > 15
  expect grown.line.knots[0].half_width == 0
  expect grown.line.knots.all(knot => covers(dough, knot.at))
}

test "a blade cuts neither the sea nor the road ahead of the van" {
  var dough = risen_for(9)
  work(edit dough, :slash, [vec2(20, -40), vec2(50, -30)])
  work(edit dough, :slash, [coast.road_at(50), coast.road_at(70)])
  expect dough.cuts.is_empty()
}

test "an opening cut takes the seeds aside" {
  set_time_limit(5m)
  var dough = risen_for(60)
  work(edit dough, :seeds(each(Kind.poppy, Kind.sesame)), [vec2(35, 3)], tenths: 3)
  work(edit dough, :slash, [vec2(20, 3), vec2(50, 3)])
  wait_on(edit dough, 30)
  leaf = Tangle(dough.cut_links(), 30)
  expect stuck_seeds(dough).size > 150
  expect stuck_seeds(dough).all(at => (leaf.nearest(at).at - at).length() > 4)
}

test "a twisted leaf is drawn out into a thin swirl, and stays on the dough" {
  set_time_limit(5m)
  var dough = risen_for(60)
  work(edit dough, :slash, [vec2(20, 3), vec2(50, 3)])
  wait_on(edit dough, 20)
  before = copy dough.cuts[0]
  work(edit dough, :twist, [vec2(25, 3)], tenths: 50)

  after = dough.cuts[0]
  expect after.line.length() > before.line.length() * 2 and width_of(after) < width_of(before) * 0.7
  expect after.line.knots.all(knot => covers(dough, knot.at))
}

test "a frenzy of slashes in one place blunts the blade, and doesn't burst the dough" {
  set_time_limit(5m)
  var dough = risen_for(20)
  expect not dough.has_blunted_blade()
  for k in 0..most_cuts + 5 {
    work(edit dough, :slash, [vec2(33, 5), vec2(38, F32(k % 7))])
    dough.step(dough.door, 250)
  }

  wait_on(edit dough, 30)
  expect dough.cuts.size == 80 and dough.has_blunted_blade() and is_in_one_piece(dough)
  expect dough.cuts.all(slash => covers(dough, slash.line.center()))
}

// How many square paces are under just one of two doughs.
fn area_between(one: Dough, other: Dough) -> Int {
  places = List.filled_by(190 * 180, k => vec2(F32(k % 190 - 60), F32(k / 190 - 90)))
  places.count(at => covers(one, at) != covers(other, at))
}

// Both times are whole numbers of steps, whether those are of 7, 17 or 70 milliseconds.
fn twisted_and_left(take dough: Dough, tick: Tick) -> Dough {
  play(edit dough, tick, 1190, held: stroke(:twist, [vec2(30, 0)]))
  play(edit dough, tick, 3570)
  dough
}

test "at a real screen's rate, the dough, its seeds and a cut rise and twist as at a slow one's" {
  set_time_limit(10m)
  var start = risen_for(14)
  work(edit start, :seeds(:poppy), [vec2(20, 5), vec2(40, 6)], tenths: 3)
  work(edit start, :slash, [vec2(15, 3), vec2(28, 5)])
  (slow, fast) = (twisted_and_left(start, 70), twisted_and_left(start, each_real_tick()))
  expect area_between(start, fast) > 400 and area_between(slow, fast) < 12
  (slow_seeds, fast_seeds) = (stuck_seeds(slow), stuck_seeds(fast))
  expect fast_seeds.size == stuck_seeds(start).size > 150
  for k, at in fast_seeds { expect (at - slow_seeds[k]).length() < 0.3 }

  (slow_cut, fast_cut) = (slow.cuts[0], fast.cuts[0])
  expect (fast_cut.line.center() - slow_cut.line.center()).length() < 0.5
  expect 0.95 < width_of(fast_cut) / width_of(slow_cut) < 1.05
}

test "at a real screen's rate, a dent springs back" {
  set_time_limit(10m)
  var dough = risen_for(80)
  (tick, poked, beside) = (each_real_tick(), vec2(40, 0), vec2(50, 0))
  before = origin_at(dough, beside)
  play(edit dough, tick, 500, held: stroke(:knead, [poked, poked + vec2(3, 0)]))
  expect (origin_at(dough, beside) - before).length() > 2
  play(edit dough, tick, 1000)
  expect dough.dents.size == 1 and dough.dents[0].depth > 0.5
  play(edit dough, tick, 11_500)
  expect dough.dents.is_empty() and (origin_at(dough, beside) - before).length() < 0.6
}

// The foot of the first rock reaches three paces from its middle, and the grid blurs that by one.
fn expect_nothing_in_rock(dough: Dough) {
  rock = coast.rocks[0]
  for k in 0..200 {
    expect not covers(dough, rock.at + direction(F32(k)) * F32(k) / 100)
  }

  expect stuck_seeds(dough).all(at => (at - rock.at).length() > 2.7)
  for link in dough.gluten.links() + dough.cut_links() {
    for k in 0..=8 {
      expect (link.from.at.mix(link.to.at, F32(k) / 8) - rock.at).length() > 2.7
    }
  }
}

test "at a real screen's rate, flicks at a rock and at the van tear nothing and pass neither" {
  set_time_limit(10m)
  var dough = risen_for(22)
  (tick, rock) = (each_real_tick(), coast.rocks[0])
  work(edit dough, :seeds(:poppy), [vec2(50, 12), vec2(90, 10)], tenths: 2)
  work(edit dough, :slash, [vec2(52, 11), vec2(72, 11)])
  seed_count = stuck_seeds(dough).size
  expect seed_count > 80 and dough.cuts.size == 1
  for k in 0..6 {
    at_rock = stroke(:knead, [vec2(60 + F32(k), 8), vec2(62, 75)])
    at_van = stroke(:knead, [coast.road_at(dough.door - 20), coast.road_at(dough.door + 40)])
    play(edit dough, tick, 400, held: if k % 2 == 0 { at_rock } else { at_van })
    if k == 0 { expect covers(dough, rock.at - vec2(0, rock.radius)) }

    expect_nothing_in_rock(dough)
    expect is_in_one_piece(dough) and has_cuts_on_dough(dough)
    expect stuck_seeds(dough).count(at => covers(dough, at) and at.x < dough.door) == seed_count
    expect (dough.gluten.knots + dough.cuts[0].line.knots).all(knot => knot.at.x < dough.door)
  }
}

test "a slash across a rock that's wrapped in dough cuts on each side of it" {
  set_time_limit(5m)
  var dough = risen_for(60)
  rock = coast.rocks[0]
  work(edit dough, :knead, [vec2(62, 12), vec2(62, 45)], tenths: 15)
  work(edit dough, :twist, [rock.at], tenths: 40)
  work(edit dough, :slash, [rock.at - vec2(9, 0), rock.at + vec2(9, 0)])
  expect dough.cuts.size == 2
  expect_nothing_in_rock(dough)
  wait_on(edit dough, 20)
  expect_nothing_in_rock(dough)
}

test "a pull that grazes a rock leaves no scrap adrift" {
  set_time_limit(5m)
  var dough = risen_for(60)
  rock = coast.rocks[0]
  work(edit dough, :knead, [rock.at - vec2(25, 5), rock.at + vec2(50, 10)], tenths: 30)
  expect covers(dough, rock.at + vec2(30, 0)) and area_adrift(dough) == 0
}

test "a cut that's wound into a thin wisp keeps the dough that it's on" {
  set_time_limit(5m)
  var dough = risen_for(25)
  work(edit dough, :slash, [vec2(35, -30), vec2(45, 3)])
  work(edit dough, :twist, [vec2(40, -20)], tenths: 170)
  expect dough.cuts[0].line.length() > 100 and has_cuts_on_dough(dough)
}

test "a cut that's pulled round a rock doesn't trail in the sea behind it" {
  set_time_limit(5m)
  var dough = risen_for(30)
  rock = coast.rocks[0]
  work(edit dough, :slash, [vec2(58, 17), vec2(66, 17)])
  work(edit dough, :knead, [rock.at - vec2(0, 12), rock.at + vec2(0, 50)], tenths: 30)
  wait_on(edit dough, 30)
  expect dough.cuts[0].line.center().y > rock.at.y and has_cuts_on_dough(dough)
}

// Wisps are drawn from the dough's edge, and most easily beside a rock.
test "whatever is done along its edge, the dough stays in one piece, with every cut on it" {
  set_time_limit(10m)
  var rng = random.new(each(0..6)), dough = risen_for(26 + rng.below(35))
  for x in [F32(45), 62, 79] { work(edit dough, :slash, [vec2(x, 10), vec2(x + 3, 40)]) }
  expect dough.cuts.size == 3
  for _ in 0..4 {
    from = coast.rocks[0].at + vec2(F32(rng.float()) * 60 - 30, F32(rng.float()) * 30 - 20)
    to = from + direction(F32(rng.float()) * 3.2) * 70
    (tool, steps) = if rng.below(3) == 0 { (Tool.twist, 70) } else { (Tool.knead, 22) }
    work(edit dough, tool, [from, to], tenths: steps)
    wait_on(edit dough, 2)
    expect is_in_one_piece(dough)
    expect has_cuts_on_dough(dough)
  }
}

test "a slash that begins far out to sea still cuts the dough when it gets there" {
  set_time_limit(120s)
  var dough = risen_for(20)
  work(edit dough, :slash, [vec2(300, 4), vec2(30, 4)])
  expect not dough.cuts.is_empty()
}

test "dough that falls after a great deal of kneading has the shape that it would have had" {
  set_time_limit(5m)
  var kneaded = risen_for(14), plain = copy kneaded

  // It would take a minute of frenzy to draw the hems out this long.
  for edit hem in kneaded.hems {
    slack = List.filled_by(2500, k => Knot { at: vec2(F32(k % 2) * 12 + 8, 2) })
    hem.knots = slack + hem.knots
  }

  for _ in 0..60 {
    play(edit kneaded, 500, 500)
    play(edit plain, 500, 500)
  }

  for x in 80..120 by 5 {
    expect (width_at(kneaded, F32(x)) - width_at(plain, F32(x))).abs() <= 1
  }
}

// Whether there's dough at a place, with no cut within half a pace.
fn is_uncut(dough: Dough, at: Vec2) -> Bool {
  knot = Tangle(dough.cut_links(), 30).nearest(at)
  covers(dough, at) and (knot.at - at).length() > knot.half_width + 0.5
}

// Halfway up a W, there's a stretch of uncut dough between each two of its four legs.
fn has_three_notches(dough: Dough, letter: Cut) -> Bool {
  knots = letter.line.knots
  (west, east, y) = (knots[0].at.x, knots[knots.size - 1].at.x, letter.line.center().y)
  row = List.filled_by(100, k => is_uncut(dough, vec2(west + (east - west) * F32(k) / 99, y)))
  legs = List.filled_by(100, k => not row[k] and (k == 0 or row[k - 1]))
  legs.count(is_start => is_start) == 4
}

test "a minute after they're cut, a ring is a ring, a W is a W and a nick is a wide leaf" {
  set_time_limit(5m)
  var dough = risen_for(70)
  work(edit dough, :slash, List.filled_by(37, k => vec2(30, 4) + direction(F32(k) / 36 * tau) * 9))
  work(edit dough, :slash, List.filled_by(5, k => vec2(52 + F32(k) * 7.5, F32(k % 2) * 14)))
  work(edit dough, :slash, [vec2(98, 7), vec2(106, 10)])
  wait_on(edit dough, 60)

  [ring, letter, nick] = dough.cuts else panic("there should be three cuts")
  middle = ring.line.center()
  for k in 0..24 {
    outward = direction(F32(k) / 24 * tau)
    expect is_uncut(dough, middle + outward * 4) and not is_uncut(dough, middle + outward * 9)
  }

  expect ring.line.knots.all(knot => 2 < knot.half_width < 4)
  expect ring.line.links().all(link => link.from.heading.dot(link.to.heading) > 0.97)
  expect has_three_notches(dough, letter) and width_of(letter) > 2
  expect width_of(nick) > 7 and width_of(nick) > nick.line.length() * 0.33
}

test "a W that's cut before the dough has risen keeps its notches as it grows" {
  set_time_limit(5m)
  var dough = risen_for(each(14, 20))
  corners = List.filled_by(5, k => coast.road_at(16 + F32(k) * 4) + vec2(0, F32(k % 2) * 7 - 3.5))
  work(edit dough, :slash, corners)
  wait_on(edit dough, 60)
  expect dough.cuts.size == 1 and has_three_notches(dough, dough.cuts[0])
}

// What's east of the van's door hasn't fallen yet.
fn shows(dough: Dough, at: Vec2) -> Bool { covers(dough, at) and at.x < dough.door }

// How far along a straight stroke each stretch of dough begins and ends.
fn crossings(dough: Dough, from: Vec2, to: Vec2) -> List<(F32, F32)> {
  var found = List<(F32, F32)>(), was_on_dough = false
  for k in 0..((to - from).length() * 20).to_int_clamped() {
    along = F32(k) / 20
    at = from + (to - from).normalize_or_zero() * along
    is_on_dough = shows(dough, at)
    if is_on_dough and not was_on_dough { found.push((along, along)) }
    if is_on_dough { found[found.size - 1].1 = along }
    was_on_dough = is_on_dough
  }

  found
}

// Each crossing of four paces has one cut, to within two paces of each edge, and none is off the
// dough.
pub fn expect_crossings_cut(dough: Dough, fresh: [Cut], from: Vec2, to: Vec2) {
  spans = fresh.map(slash => {
    distances = slash.line.knots.map(knot => (knot.at - from).length())
    (distances[0], distances[distances.size - 1])
  })

  for (near, far) in crossings(dough, from, to) {
    if far - near < 4 { continue }
    expect spans.filter(((start, end)) => start < far and end > near) is [(first, last)]
      and first <= near + 2
      and last >= far - 2
  }

  expect fresh.all(slash => slash.line.knots.all(knot => covers(dough, knot.at)))
}

// Dough with a fold pulled or a spiral wound from one of its edges, and a place near that.
fn drawn_out(edit rng: random.Rng) -> (Dough, Vec2) {
  var dough = risen_for(26 + rng.below(35))
  outward = vec2(F32(rng.float()) - 0.5, F32(rng.below(2)) * 2 - 1)
  from = vec2(45 + F32(rng.float()) * 40, 6) + outward * (10 + F32(rng.float()) * 14)
  (tool, steps) = if rng.below(2) == 0 { (Tool.twist, 80) } else { (Tool.knead, 22) }
  work(edit dough, tool, [from, from + outward * 45], tenths: steps)
  (dough, from + outward * 10)
}

fn somewhere_near(edit rng: random.Rng, at: Vec2) -> Vec2 {
  at + direction(F32(rng.float()) * tau) * (F32(rng.float()).sqrt() * 30)
}

test "whatever the dough's shape, a stroke cuts wherever it crosses four paces of it" {
  set_time_limit(10m)
  var rng = random.new(each(0..6))
  var (dough, middle) = drawn_out(edit rng)
  for _ in 0..300 {
    (from, to) = (somewhere_near(edit rng, middle), somewhere_near(edit rng, middle))
    dough.cuts.clear()
    work(edit dough, :slash, [from, to])
    expect_crossings_cut(dough, dough.cuts, from, to)
  }
}

fn ring_around(at: Vec2, radius: F32) -> List<Vec2> {
  List.filled_by(16, k => at + direction(F32(k) * tau / 16) * radius)
}

fn is_well_inside(dough: Dough, at: Vec2) -> Bool {
  shows(dough, at) and ring_around(at, 2).all(near => shows(dough, near))
}

test "whatever the dough's shape, a stroke that wanders two paces inside its edge is unbroken" {
  set_time_limit(10m)
  var rng = random.new(each(6..10)), tried = 0
  var (dough, middle) = drawn_out(edit rng)
  while tried < 60 {
    var path: List<Vec2> = [somewhere_near(edit rng, middle)], angle = F32(rng.float()) * tau
    if not is_well_inside(dough, path[0]) { continue }

    // It goes straight on for as long as it can, so it mostly follows the edge.
    for _ in 0..5 + rng.below(300) {
      ahead = path[path.size - 1] + direction(angle)
      if path.size < 155 and is_well_inside(dough, ahead) { path.push(ahead) } else { angle += 0.3 }
    }

    if path.size < 5 { continue }
    dough.cuts.clear()
    work(edit dough, :slash, path)
    expect dough.cuts is [whole]
      and (whole.line.knots[0].at - path[0]).length() < 0.5
      and (whole.line.knots[whole.line.knots.size - 1].at - path[path.size - 1]).length() < 0.5
    tried += 1
  }
}

// A cut is never shorter than 2.5 paces, so its tips can overhang a coil that's squeezed thinner.
fn is_by_dough(dough: Dough, at: Vec2) -> Bool {
  ring_around(at, 0.6).any(near => covers(dough, near))
}

test "cuts across folds and coils open and stay on them, and neither dough nor a seed comes off" {
  set_time_limit(10m)
  var rng = random.new(each(10..14))
  var (dough, middle) = drawn_out(edit rng)
  work(edit dough, :seeds(:poppy), [middle, vec2(middle.x, 6)], tenths: 1)
  seed_count = stuck_seeds(dough).size
  while dough.cuts.size < 10 {
    work(edit dough, :slash, [somewhere_near(edit rng, middle), somewhere_near(edit rng, middle)])
  }

  for _ in 0..60 { dough.step(dough.door, 500) }
  expect is_in_one_piece(dough)
  expect stuck_seeds(dough).count(at => covers(dough, at)) == seed_count
  for slash in dough.cuts {
    expect width_of(slash) > 1 and covers(dough, slash.line.knots[slash.line.knots.size / 2].at)
    expect slash.line.knots.all(knot => is_by_dough(dough, knot.at))
  }
}
