// Finds out what has become of some dough, and of its cuts and seeds.
import shading { Vec2, vec2 }
import ../cut { Cut }
import ../dough { Dough }
import ../flow { west_bound }
import ../seeds { Kind }

pub fn covers(dough: Dough, at: Vec2) -> Bool { dough.body.at(at).depth > 0 }

// The dough that's now at a place is known by where it first fell.
pub fn origin_at(dough: Dough, at: Vec2) -> Vec2 { dough.body.at(at).origin }

// How many square paces of dough one can't walk to from the van.
pub fn area_adrift(dough: Dough) -> F32 {
  van = dough.fallen.middle(dough.door)
  var unreached = Set<(Int, Int)>(), waiting: List<(Int, Int)> = [(0, 0)]
  for x in ((west_bound - van.x) * 2).to_int_clamped()..=0 {
    for y in -200..200 {
      if covers(dough, van + vec2(F32(x), F32(y)) / 2) { unreached.add((x, y)) }
    }
  }

  while waiting.pop() is some((x, y)) {
    if not unreached.has((x, y)) { continue }
    _ = unreached.swap_remove((x, y))
    waiting.extend([(x - 1, y), (x + 1, y), (x, y - 1), (x, y + 1)])
  }

  F32(unreached.size) / 4
}

// All of the dough hangs together, from the van to the first of it that fell.
pub fn is_in_one_piece(dough: Dough) -> Bool {
  covers(dough, dough.gluten.knots[0].at) and area_adrift(dough) == 0
}

pub fn has_cuts_on_dough(dough: Dough) -> Bool {
  dough.cut_links().all(link => covers(dough, link.from.at) and covers(dough, link.to.at))
}

pub fn width_of(slash: Cut) -> F32 {
  slash.line.knots.map(knot => knot.half_width * 2).max() else 0
}

// Where the seeds that have stuck are, in the order that they fell. With a kind, it's only those.
pub fn stuck_seeds(dough: Dough, kind: Kind? = none) -> List<Vec2> {
  stuck = dough.seeds.all.items().filter(seed => seed.is_stuck)
  stuck.filter(seed => kind is none or seed.kind == kind).map(seed => seed.at)
}
