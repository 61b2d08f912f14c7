import random
import shading { vec2 }
import ./coast { Rock }
import ./dent { Dent }
import ./hand { Hand, Tool }
import ./helpers/doughs { stroke }

// The angle from one place to another, as it's seen from a rock.
fn angle_between(rock: Rock, from: Vec2, to: Vec2) -> F32 {
  (from - rock.at).cross(to - rock.at).atan2((from - rock.at).dot(to - rock.at))
}

fn winding(line: Strand, rock: Rock) -> F32 {
  var sum: F32 = 0
  for link in line.links() { sum += angle_between(rock, link.from.at, link.to.at) }
  sum
}

// Go out along the old strand and back along the new. That circles a rock only if it was jumped.
fn has_jumped(before: Strand, after: Strand, rock: Rock) -> Bool {
  (old_end, new_end) = (before.knots[before.knots.size - 1], after.knots[after.knots.size - 1])
  out = winding(before, rock) + angle_between(rock, old_end.at, new_end.at)
  back = angle_between(rock, after.knots[0].at, before.knots[0].at) - winding(after, rock)
  (out + back).abs() > 3
}

// How far the strand reaches under the edge of a rock.
fn reach_under(line: Strand, rock: Rock) -> F32 {
  line.links().map(link => rock.radius - (link.nearest(rock.at).at - rock.at).length()).max() else 0
}

// A cut has few knots, and the gluten has many.
data Trial { rock: Rock, enough_knots: u16, line: Strand, dents: List<Dent> = [] }

fn each_strand_beside(rock: Rock) -> Trial {
  enough_knots: u16 = each(80, 1200)
  knots = List.filled_by(60, k => Knot { at: rock.at + vec2(F32(k - 30), -8) })
  Trial { rock, enough_knots, line: Strand { knots } }
}

// Returns how far the strand is under the rock, where a link between two knots may sag a little.
fn Trial.step(edit self, edit held: Hand, seconds: F32) -> F32 {
  before = copy @line
  touch = if held.step(seconds) is :touch(finger) { some(finger) } else { none }
  @line.follow(Flow(dent.step(edit @dents, touch, seconds), 640), @enough_knots)
  sag = reach_under(@line, @rock)
  expect sag < 0.3 and not has_jumped(before, @line, @rock)
  sag
}

test "a strand that's kneaded and twisted against a rock never cuts into it, or jumps it" {
  set_time_limit(5m)
  index = each(0..coast.rocks.size)
  var trial = each_strand_beside(coast.rocks[index]), rng = random.new(index), has_touched = false
  for _ in 0..12 {
    aside = vec2(F32(rng.float()), F32(rng.float())) * 50 - 25
    seconds = [F32(0.017), 0.1, 0.5][rng.below(3)]
    tool = if rng.below(2) == 0 { Tool.twist } else { :knead }
    var held = stroke(tool, [trial.rock.at + aside, trial.rock.at - aside * 2])
    for _ in 0..40 {
      if trial.step(edit held, seconds) > -0.1 { has_touched = true }
    }
  }

  expect has_touched
}

test "a minute of stirring round a rock doesn't give a strand ever more knots" {
  set_time_limit(5m)
  var trial = each_strand_beside(coast.rocks[3])
  var held = Hand(each(Tool.twist, :knead), trial.rock.at - vec2(0, 14))
  for k in 0..1200 {
    held.move_to(trial.rock.at + vec2((F32(k) * 0.15).sin() * 21, (F32(k) * 0.11).cos() * -14))
    _ = trial.step(edit held, 0.05)
    expect trial.line.knots.size < trial.enough_knots * 3
  }
}
