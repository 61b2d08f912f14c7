// How the dough rises, gives and holds together.
import random
import shading { Vec2, direction }
import ./hand { Tool }
import ./helpers/doughs { each_real_tick, play, risen_for, stroke, wait_on, work }
import ./helpers/measures {
  covers, has_cuts_on_dough, is_in_one_piece, origin_at, stuck_seeds, width_of,
}

fn width_at(dough: Dough, x: F32) -> Int {
  List.filled_by(180, y => vec2(x, F32(y - 90))).count(at => covers(dough, at))
}

test "a ribbon that's narrower than the road rises to three times the road's width" {
  set_time_limit(120s)
  var dough = risen_for(9)
  expect 4 <= width_at(dough, 36) <= 9
  wait_on(edit dough, 60)
  expect 36 <= width_at(dough, 36) <= 70
}

test "a poke dents the dough, which slowly springs back" {
  set_time_limit(120s)
  var dough = risen_for(80)
  (poked, beside) = (vec2(40, 0), vec2(50, 0))
  before = origin_at(dough, beside)
  work(edit dough, :knead, [poked, poked + vec2(3, 0)], tenths: 5)
  expect (origin_at(dough, beside) - before).length() > 2
  wait_on(edit dough, 1)
  expect dough.dents.size == 1 and dough.dents[0].depth > 0.5
  wait_on(edit dough, 14)
  expect dough.dents.is_empty() and (origin_at(dough, beside) - before).length() < 0.6
}

test "a long pull leaves a fold where there was sea" {
  set_time_limit(120s)
  var dough = risen_for(80)
  expect not covers(dough, vec2(70, -42))
  work(edit dough, :knead, [vec2(70, -4), vec2(70, -54)], tenths: 20)
  wait_on(edit dough, 15)
  expect covers(dough, vec2(70, -42)) and not covers(dough, vec2(30, -42))
}

test "a thin ribbon that's wound up like a clock spring doesn't tear" {
  set_time_limit(5m)
  var dough = risen_for(22)
  work(edit dough, :twist, [vec2(76, -4)], tenths: 150)
  wait_on(edit dough, 20)
  expect is_in_one_piece(dough)
}

test "rough handling never tears the dough, sheds a seed, or takes it past the van" {
  set_time_limit(5m)
  var rng = random.new(each(1, 2, 3, 4)), dough = risen_for(12)
  work(edit dough, :seeds(:poppy), [vec2(0, 0), vec2(50, 9)], tenths: 1)
  seed_count = stuck_seeds(dough).size
  expect seed_count > 30
  for _ in 0..10 {
    from = vec2(F32(rng.float()) * dough.door, F32(rng.float()) * 40 - 15)
    to = vec2(F32(rng.float()) * 200 - 50, F32(rng.float()) * 200 - 100)
    work(edit dough, if rng.below(3) == 0 { :twist } else { :knead }, [from, to], tenths: 20)
    wait_on(edit dough, 2)
    expect is_in_one_piece(dough)
    expect stuck_seeds(dough).count(at => covers(dough, at) and at.x < dough.door) == seed_count
    for y in -80..80 {
      ahead = vec2(dough.door + 2, F32(y))
      expect (origin_at(dough, ahead) - ahead).length() < 0.01
    }
  }
}

// How many square paces are under just one of two doughs.
fn area_between(one: Dough, other: Dough) -> Int {
  places = List.filled_by(190 * 180, k => vec2(F32(k % 190 - 60), F32(k / 190 - 90)))
  places.count(at => covers(one, at) != covers(other, at))
}

// Both times are whole numbers of steps, whether those are of 7, 17 or 70 milliseconds.
fn twisted_and_left(take dough: Dough, tick: Tick) -> Dough {
  play(edit dough, tick, 1190, held: stroke(:twist, [vec2(30, 0)]))
  play(edit dough, tick, 3570)
  dough
}

test "at a real screen's rate, the dough, its seeds and a cut rise and twist as at a slow one's" {
  set_time_limit(10m)
  var start = risen_for(14)
  work(edit start, :seeds(:poppy), [vec2(20, 5), vec2(40, 6)], tenths: 3)
  work(edit start, :slash, [vec2(15, 3), vec2(28, 5)])
  (slow, fast) = (twisted_and_left(start, 70), twisted_and_left(start, each_real_tick()))
  expect area_between(start, fast) > 400 and area_between(slow, fast) < 12
  (slow_seeds, fast_seeds) = (stuck_seeds(slow), stuck_seeds(fast))
  expect fast_seeds.size == stuck_seeds(start).size > 150
  for k, at in fast_seeds { expect (at - slow_seeds[k]).length() < 0.3 }

  (slow_cut, fast_cut) = (slow.cuts[0], fast.cuts[0])
  expect (fast_cut.line.center() - slow_cut.line.center()).length() < 0.5
  expect 0.95 < width_of(fast_cut) / width_of(slow_cut) < 1.05
}

test "at a real screen's rate, a dent springs back" {
  set_time_limit(10m)
  var dough = risen_for(80)
  (tick, poked, beside) = (each_real_tick(), vec2(40, 0), vec2(50, 0))
  before = origin_at(dough, beside)
  play(edit dough, tick, 500, held: stroke(:knead, [poked, poked + vec2(3, 0)]))
  expect (origin_at(dough, beside) - before).length() > 2
  play(edit dough, tick, 1000)
  expect dough.dents.size == 1 and dough.dents[0].depth > 0.5
  play(edit dough, tick, 11_500)
  expect dough.dents.is_empty() and (origin_at(dough, beside) - before).length() < 0.6
}

// Wisps are drawn from the dough's edge, and most easily beside a rock.
test "whatever is done along its edge, the dough stays in one piece, with every cut on it" {
  set_time_limit(10m)
  var rng = random.new(each(0..6)), dough = risen_for(26 + rng.below(35))
  for x in [F32(45), 62, 79] { work(edit dough, :slash, [vec2(x, 10), vec2(x + 3, 40)]) }
  expect dough.cuts.size == 3
  for _ in 0..4 {
    from = coast.rocks[0].at + vec2(F32(rng.float()) * 60 - 30, F32(rng.float()) * 30 - 20)
    to = from + direction(F32(rng.float()) * 3.2) * 70
    (tool, steps) = if rng.below(3) == 0 { (Tool.twist, 70) } else { (Tool.knead, 22) }
    work(edit dough, tool, [from, to], tenths: steps)
    wait_on(edit dough, 2)
    expect is_in_one_piece(dough)
    expect has_cuts_on_dough(dough)
  }
}

test "dough that falls after a great deal of kneading has the shape that it would have had" {
  set_time_limit(5m)
  var kneaded = risen_for(14), plain = copy kneaded

  // It would take a minute of frenzy to draw the hems out this long.
  for edit hem in kneaded.hems {
    slack = List.filled_by(2500, k => Knot { at: vec2(F32(k % 2) * 12 + 8, 2) })
    hem.knots = slack + hem.knots
  }

  for _ in 0..60 {
    play(edit kneaded, 500, 500)
    play(edit plain, 500, 500)
  }

  for x in 80..120 by 5 {
    expect (width_at(kneaded, F32(x)) - width_at(plain, F32(x))).abs() <= 1
  }
}
