// A line that rides in the dough. It gains knots as it's stretched, so it stays smooth in a swirl.
import shading { Vec2, saturate }
import ./flow { Flow }
import ./rocks

const knot_spacing: F32 = 2

// `along` runs from -1 at one end of a strand to 1 at the other, and `widening` is how much
// `half_width` grew by itself in the last step.
pub data Knot {
  at: Vec2,
  heading: Vec2 = Vec2.zero(),
  along: F32 = 0,
  half_width: F32 = 0,
  widening: F32 = 0,
}

pub Knot is vector

pub data Link { from: Knot, to: Knot }

pub data Strand { knots: List<Knot> = [] }

pub fn Strand.links(self) -> List<Link> {
  List.filled_by(max(@knots.size - 1, 0), k => Link { from: @knots[k], to: @knots[k + 1] })
}

pub fn Strand.length(self) -> F32 {
  var length: F32 = 0
  for k in 1..@knots.size { length += (@knots[k].at - @knots[k - 1].at).length() }
  length
}

pub fn Strand.center(self) -> Vec2 {
  var sum = Vec2.zero()
  for knot in @knots { sum += knot.at / F32(@knots.size) }
  sum
}

pub fn Strand.smooth(edit self) {
  for k in 1..@knots.size - 1 {
    @knots[k].at = @knots[k].at.mix((@knots[k - 1].at + @knots[k + 1].at) / 2, 0.5)
  }
}

// A strand that's shorter than `least` is enlarged about its center, with a knot between its tips.
pub fn Strand.stretch_to(edit self, least: F32) {
  length = @length()
  if length >= least { return }

  if @knots.size == 2 { @knots.insert(1, (@knots[0] + @knots[1]) / 2) }
  (center, scale) = (@center(), least / max(length, 0.1))
  for edit knot in @knots { knot.at = outside_rocks(center + (knot.at - center) * scale) }
}

// Brings each knot's `heading` and `along` up to date.
pub fn Strand.measure(edit self) {
  half_length = max(@length() / 2, 0.001)
  var along: F32 = -1
  for k in 0..@knots.size {
    along += (@knots[k].at - @knots[max(k - 1, 0)].at).length() / half_length
    @knots[k].along = min(along, 1)
    span = @knots[min(k + 2, @knots.size - 1)].at - @knots[max(k - 2, 0)].at
    @knots[k].heading = span.normalize_or_zero()
  }
}

// Kneading can stretch a strand without limit, so past `enough_knots` they move further apart.
pub fn Strand.follow(edit self, motion: Flow, enough_knots: u16) {
  for edit knot in @knots { knot.at = outside_rocks(motion.carry(knot.at)) }
  spacing = @length() / F32(enough_knots)
  @space_out(spacing)
  @take_in_slack(spacing, Int(enough_knots) * 5 / 2)
}

// Under a rock's overhang, a strand would seem to run in at one side and out at the other. All
// strands keep the same berth, so that a cut which is hooked on a rock stays inside the hem.
fn outside_rocks(at: Vec2) -> Vec2 { rocks.kept_clear(at, berth: rocks.overhang) }

// A link cuts the corner of a bend, so it's kept short where that corner could be a rock.
fn longest_link(from: Knot, to: Knot, spacing: F32) -> F32 {
  if spacing <= knot_spacing { return knot_spacing }
  max(knot_spacing, min(spacing, rocks.clearance((from.at + to.at) / 2)))
}

fn Strand.space_out(edit self, spacing: F32) {
  var spaced = List<Knot>()
  for k, knot in @knots {
    if spaced.last() is some(last) {
      (gap, longest) = ((knot.at - last.at).length(), longest_link(last, knot, spacing))
      if gap < longest * 0.25 and k < @knots.size - 1 { continue }
      if gap > longest {
        middle = (last + knot) / 2
        spaced.push(Knot { ..middle, at: outside_rocks(middle.at) })
      }
    }

    spaced.push(knot)
  }

  @knots = spaced
}

// A strand that's worked against a rock is doubled over again and again, and so are its knots.
// This skips knots until there are few enough, which draws in each doubled length from its tip.
fn Strand.take_in_slack(edit self, spacing: F32, most_knots: Int) {
  var excess = @knots.size - most_knots
  if excess <= 0 { return }

  var kept = List<Knot>()
  for knot in @knots {
    while excess > 0 and kept.size >= 2 {
      earlier = kept[kept.size - 2]
      if (knot.at - earlier.at).length() > longest_link(earlier, knot, spacing) { break }
      kept.truncate(kept.size - 1)
      excess -= 1
    }

    kept.push(knot)
  }

  @knots = kept
}

fn Link.nearest(self, at: Vec2) -> Knot {
  span = @to.at - @from.at
  @from + (@to - @from) * saturate((at - @from.at).dot(span) / max(span.length_squared(), 0.0001))
}

// Links to search. There's a circle around each run of them, so most searches skip most runs.
pub type Tangle { links: List<Link>, circles: List<Circle> }
data Circle { at: Vec2, radius: F32 }

const run_length = 24

// A search finds any link whose edge is within `margin`.
pub fn Tangle.new(take links: List<Link>, margin: F32) -> Tangle {
  circles = links.chunks(run_length).map(run => circle_around(run, margin))
  Tangle { links, circles }
}

fn circle_around(run: [Link], margin: F32) -> Circle {
  var circle = Circle { at: run[run.size / 2].from.at, radius: 0 }
  for link in run {
    for knot in [link.from, link.to] {
      circle.radius = max(circle.radius, (knot.at - circle.at).length() + knot.half_width + margin)
    }
  }

  circle
}

// The point of any link whose edge is nearest, or one that's far away if there's none in reach.
pub fn Tangle.nearest(self, at: Vec2) -> Knot {
  var best = Knot { at: at + 99 }, least: F32 = 99
  for run, circle in @circles {
    if (at - circle.at).length() > circle.radius { continue }
    for k in run * run_length..min((run + 1) * run_length, @links.size) {
      knot = @links[k].nearest(at)
      distance = (at - knot.at).length() - knot.half_width
      if distance < least { (best, least) = (knot, distance) }
    }
  }

  best
}
