// A cut in the dough, which opens into a leaf as the dough rises. blade.stet says where one goes.
import bytes { Bytes }
import shading { Vec2, exp, mix, saturate }
import ./flow { Flow, Stir }
import ./strand { Knot, Strand }

// No cut is shorter than this, or has a half width that's less than a hair's.
pub const shortest: F32 = 2.5
const hair: F32 = 0.2

// A cut swells the dough around it until it's this long.
const full_length: F32 = 58

// A leaf's half width is at most this share of its length.
const plumpness: F32 = 0.19

// Two parts of a stroke that are closer than this are one line, drawn over again.
const blade_width: F32 = 1.5

// A drawing's line has at most this half width.
const boldest: F32 = 3.2

// A stroke that doubles back is a drawing, which a leaf would swallow. So it opens into an even
// band, and `band` is the half width that there's room for.
pub type Cut { pub readonly line: Strand, band: F32? = none, age: F32 = 0 }
  // However it's squashed, a cut never shrinks to nothing, and is open everywhere but at its tips.
  claim @line.length() >= 2.5 and @line.knots.size >= 3
  claim every k in 1..@line.knots.size - 1 { @line.knots[k].half_width >= 0.2 }

pub Cut is Bytes

// It's none if the line is too slight to show.
pub fn Cut.along(take line: Strand) -> Cut? {
  if not would_show(line) { return none }
  Cut { line, band: if is_drawing(line) { band_for(line) } else { none } }
}

fn would_show(line: Strand) -> Bool {
  line.knots.size >= 3
    and line.length() >= shortest
    and line.knots[1..line.knots.size - 1].all(knot => knot.half_width >= hair)
}

fn is_drawing(line: Strand) -> Bool { usual_room(line) is some(room) and room < line.length() / 3 }

// A drawing that has been pulled straight has nothing left to crowd it.
fn band_for(line: Strand) -> F32 {
  room = usual_room(line) else return boldest
  min(room / 2, boldest)
}

// Half of the line has no more room than this, so a hook at the end of a slash doesn't count.
fn usual_room(line: Strand) -> F32? {
  (samples, half_length) = (15, line.length() / 2)
  spread = List.filled_by(samples, k => line.knots[line.knots.size * (k * 2 + 1) / (samples * 2)])
  spread.filter_map(knot => room_beside(knot, line.knots, half_length)).sorted().get(samples / 2)
}

// The radius of the widest circle that fits between a knot and where its line has doubled back.
fn room_beside(knot: Knot, knots: [Knot], half_length: F32) -> F32? {
  knots
    .filter_map(other => {
      way = other.at - knot.at
      aside = knot.heading.cross(way).abs()
      is_round_a_bend = (other.along - knot.along).abs() * half_length > way.length() * 1.2
      if is_round_a_bend and aside > blade_width {
        way.length_squared() / (2 * aside)
      } else {
        none
      }
    })
    .min()
}

// Dough rises fastest where its skin is broken, so a cut goes on growing for the whole crossing.
pub fn Cut.swell(self, seconds: F32) -> Stir {
  length = @line.length()
  Stir {
    at: @line.center(),
    radius: min(12 + length * 0.8, 48),
    swell: saturate(1 - length / full_length) * exp(-@age / 50) * 0.06 * seconds,
  }
}

pub fn Cut.follow(edit self, motion: Flow, seconds: F32) {
  var line = @line
  for edit knot in line.knots { knot.half_width *= stretch_across(knot, motion) }
  line.follow(motion, 80)
  line.stretch_to(shortest * 1.1)
  line.measure()

  // Dough rises unevenly, so a drawing's room keeps changing.
  @band = @band.map(before => mix(band_for(line), before, exp(-seconds)))
  open(edit line, @band, exp(-@age / 20) - exp(-(@age + seconds) / 20))
  narrow_at_bends(edit line.knots)
  for k in 1..line.knots.size - 1 {
    line.knots[k].half_width = max(line.knots[k].half_width, hair)
  }

  // One step can crush a cut too far to be stretched out again, and then it keeps its last shape.
  if would_show(line) { @line = line }
  @age += seconds
}

fn open(edit line: Strand, band: F32?, opening: F32) {
  // A leaf that's drawn out past its full length gets thinner again.
  length = max(line.length(), shortest)
  widest = min(length, full_length * (full_length / length).sqrt()) * plumpness
  for edit knot in line.knots {
    limit = band else (widest * (1 - knot.along * knot.along) * (1 - knot.along * 0.25))
    knot.widening = (limit - knot.half_width).clamp(0, limit * opening * 1.9)
    knot.half_width = min(knot.half_width + knot.widening, limit)
  }
}

// A leaf that was wider than its bend would overlap itself.
fn narrow_at_bends(edit knots: [Knot]) {
  for k in 1..knots.size { knots[k].half_width = width_beside(knots[k], knots[k - 1]) }
  for k in reverse 1..knots.size {
    knots[k - 1].half_width = width_beside(knots[k - 1], knots[k])
  }
}

fn width_beside(knot: Knot, neighbor: Knot) -> F32 {
  gap = (knot.at - neighbor.at).length()
  bend_radius = gap / max((knot.heading - neighbor.heading).length(), 0.001)
  min(knot.half_width, min(bend_radius * 1.3, neighbor.half_width + gap * 0.8))
}

// How many times wider a step of the flow makes the leaf at this knot.
fn stretch_across(knot: Knot, motion: Flow) -> F32 {
  (across, reach) = (knot.heading.perpendicular(), max(knot.half_width, 1))
  parting = motion.shift(knot.at + across * reach) - motion.shift(knot.at - across * reach)
  exp(parting.dot(across) / (2 * reach))
}
