// The day's dough, and all that rides in it.
import bytes { Bytes }
import gpu
import math { pi }
import shading { Vec2, direction, vec2 }
import ./blade
import ./coast
import ./cut { Cut }
import ./day { Tick }
import ./dent { Dent }
import ./flow { Flow, side_bound, west_bound }
import ./hand { Deed }
import ./ribbon { Ribbon }
import ./seeds { SavedSeeds, Seeds }
import ./sheet { SavedSheet, Sheet }
import ./strand { Knot, Link, Strand, Tangle }
import ./yeast { Pocket }

const paces_a_second = coast.paces(day.van_speed * 1000)

// After this many cuts the blade is blunt, so that no cut has to make way for another.
const most_cuts = 80

// The sheet holds the whole ribbon from the start, but what lies east of the van's `door` hasn't
// fallen yet, so it's neither moved nor drawn. A strand of `gluten` runs from end to end, and the
// dough is never thinner than that. Two `hems` run from the tail to the door, just inside each
// edge. Any piece but a sliver has some of a hem in it, which keeps it from coming away.
pub type Dough {
  pub readonly fallen: Ribbon,
  pub readonly body: Sheet,
  pub readonly seeds: Seeds,
  pub readonly door: F32 = 0,
  pub readonly cuts: List<Cut> = [],
  pub readonly dents: List<Dent> = [],
  pub readonly gluten: Strand = Strand {},
  hems: [Strand; 2] = [Strand {}, Strand {}],
  pockets: List<Pocket> = [],
  next_pocket: F32 = ribbon.start,
}

pub fn Dough.new(whim: F32, length: F32 = coast.causeway_length) -> Dough {
  fallen = Ribbon { whim }
  (top_left, bottom_right) = (vec2(west_bound, -side_bound), vec2(length, side_bound))
  Dough {
    fallen,
    seeds: Seeds(),
    body: Sheet(top_left - 5, bottom_right + 5, at => fallen.depth_at(at)),
  }
}

// All of a Dough, with nothing on the GPU.
pub type SavedDough {
  fallen: Ribbon,
  body: SavedSheet,
  pub readonly seeds: SavedSeeds,
  pub readonly door: F32,
  cuts: List<Cut>,
  dents: List<Dent>,
  gluten: Strand,
  hems: [Strand; 2],
  pockets: List<Pocket>,
  next_pocket: F32,
}

// The seeds are stored under the name that they had when there was only one kind.
pub SavedDough is Bytes { seeds as "poppy" }

pub fn Dough.save(self) -> SavedDough {
  Dough { fallen, door, cuts, dents, gluten, hems, pockets, next_pocket, .. } = self
  (body, seeds) = (await @body.save(), await @seeds.save())
  SavedDough { fallen, body, seeds, door, cuts, dents, gluten, hems, pockets, next_pocket }
}

pub fn SavedDough.ribbon(self) -> Ribbon { @fallen }

pub fn SavedDough.restore(self) -> Dough {
  SavedDough { fallen, door, cuts, dents, gluten, hems, pockets, next_pocket, .. } = self
  (body, seeds) = (@body.restore(), @seeds.restore())
  Dough { fallen, body, seeds, door, cuts, dents, gluten, hems, pockets, next_pocket }
}

// Each morning's dough falls in a shape of its own.
pub fn Dough.after(yesterday: Ribbon) -> Dough { Dough(yesterday.whim + 1) }

// How many seconds ago the dough that fell this far east did so.
fn Dough.age_at(self, x: F32) -> F32 { (@door - x) / paces_a_second }

pub fn Dough.step(edit self, door: F32, time: Tick, deed: Deed = :nothing) {
  // Neither rising nor kneading ever removes a cut or a seed.
  claim @cuts.size == old @cuts.size
  claim @seeds.count() >= old @seeds.count()
  claim identical(@door, door)

  seconds = F32(time) / 1000
  touch = if deed is :touch(finger) { some(finger) } else { none }
  var stirs = dent.step(edit @dents, touch, seconds)
  for edit pocket in @pockets { stirs.push(pocket.rise(seconds)) }
  for slash in @cuts { stirs.push(slash.swell(seconds)) }
  @pockets.retain(pocket => not pocket.is_spent())
  @follow(Flow(stirs, @door), seconds)
  if deed is :shake(kind, from, to) { @seeds.shake(kind, from, to, time, @body, @door) }
  @spill(door)
}

fn Dough.follow(edit self, motion: Flow, seconds: F32) {
  @gluten.follow(motion, 1200)
  for edit hem in @hems { hem.follow(motion, 1200) }
  hem_links = @hems.flat_map(hem => hem.links())
  @body.follow(motion, Tangle(@gluten.links(), 3), Tangle(hem_links, sheet.mending_reach))
  for edit slash in @cuts { slash.follow(motion, seconds) }
  @seeds.follow(motion, @body, Tangle(@cut_links(), seeds.parting_reach), seconds)
  for edit pocket in @pockets { pocket.at = motion.carry(pocket.at) }
  for edit hollow in @dents { hollow.at = motion.carry(hollow.at) }
}

fn Dough.spill(edit self, door: F32) {
  for x in max(@door, ribbon.start).ceil().to_int_clamped()..door.ceil().to_int_clamped() {
    @lay_knots(F32(x))
  }

  @door = door
  while @next_pocket < door {
    @pockets.extend(yeast.pockets_at(@fallen, @next_pocket, @age_at(@next_pocket)))
    @next_pocket += yeast.spacing
  }
}

fn Dough.lay_knots(edit self, x: F32) {
  @gluten.knots.push(Knot { at: @fallen.middle(x) })
  for side, edit hem in @hems {
    // Each begins at the tip of the tail, and takes three knots to turn to its own side.
    for k in min(hem.knots.size, 3)..=3 {
      angle = pi + (F32(side) * 2 - 1) * F32(k) * pi / 6
      hem.knots.push(Knot { at: @fallen.hem(x, direction(angle)) })
    }
  }
}

pub spec fn has_only_gained_cuts(before: Dough, after: Dough) -> Bool {
  identical(after, Dough { ..before, cuts: after.cuts }) and every k, earlier in before.cuts {
    k < after.cuts.size and identical(after.cuts[k], earlier)
  }
}

// Only the GPU knows where the dough is, so this waits for it.
pub fn Dough.slash(edit self, path: [Vec2]) {
  claim has_only_gained_cuts(old self, self)

  // The sheet also has the ribbon that hasn't fallen yet. So the door is made one more edge: the
  // paces left to it fall to 0 there, and go negative beyond it, just as a depth does at the sea.
  probes = gpu.Buffer.filled_by(path.size, k => min(@body.at(path[k]).depth, @door - path[k].x))
  @add_cuts(blade.cuts_along(path, await probes.read()))
}

fn Dough.add_cuts(edit self, fresh: [Cut]) {
  claim @cuts.size == min(old @cuts.size + fresh.size, max(old @cuts.size, most_cuts))
  claim every k, slash in old @cuts { identical(@cuts[k], slash) }

  @cuts.extend(fresh[..(most_cuts - @cuts.size).clamp(0, fresh.size)])
}

pub fn Dough.has_blunted_blade(self) -> Bool { @cuts.size >= most_cuts }

pub fn Dough.cut_links(self) -> List<Link> { @cuts.flat_map(slash => slash.line.links()) }
