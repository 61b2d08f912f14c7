// A line that rides in the dough. It gains knots as it's stretched, so it stays smooth in a swirl.
import shading { Vec2, saturate }
import ./flow { Flow }

const knot_spacing: F32 = 2

// `along` says how far along the strand this knot was when it was new.
pub data Knot { at: Vec2, along: F32 = 0, half_width: F32 }
pub Knot is vector

pub data Link { from: Knot, to: Knot }

pub data Strand { knots: List<Knot> = [] }

pub fn Strand.links(self) -> List<Link> {
  List.filled_by(max(@knots.size - 1, 0), k => Link { from: @knots[k], to: @knots[k + 1] })
}

pub fn Strand.length(self) -> F32 {
  var length: F32 = 0
  for k in 1..@knots.size { length += (@knots[k].at - @knots[k - 1].at).length() }
  length
}

// Kneading can stretch a strand without limit, so past `enough_knots` they move further apart.
pub fn Strand.follow(edit self, motion: Flow, enough_knots: F32) {
  for edit knot in @knots { knot.at = motion.carry(knot.at) }

  spacing = max(knot_spacing, @length() / enough_knots)
  var spaced = List<Knot>()
  for k, knot in @knots {
    if spaced.last() is some(last) {
      gap = (knot.at - last.at).length()
      if gap < spacing * 0.25 and k < @knots.size - 1 { continue }
      if gap > spacing { spaced.push((last + knot) / 2) }
    }

    spaced.push(knot)
  }

  @knots = spaced
}

pub fn Link.nearest(self, at: Vec2) -> Knot {
  span = @to.at - @from.at
  @from + (@to - @from) * saturate((at - @from.at).dot(span) / max(span.length_squared(), 0.0001))
}
