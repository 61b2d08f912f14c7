// Poppy seeds and sesame, which the GPU carries along with the dough.
import bytes { Bytes }
import gpu
import math { tau }
import shading { Quad, Rgba, Vec2, direction, mix, random, smoothstep, sqrt, srgb, vec2 }
import ./day { Tick }
import ./flow { Flow }
import ./paint { Shot, coat, oval, seen_facing, sunward, teardrop }
import ./rocks
import ./sheet { Sheet }
import ./strand { Tangle }

const seeds_a_second = 600

// Both kinds come from one jar. It has enough to be shaken all the way across, so no seed has to
// make way for another.
const jar_lasts = day.mile / day.van_speed + day.longest_tick
const jar_size = jar_lasts * seeds_a_second / 1000

type Shaken = Int where 0 <= it <= jar_lasts

pub const parting_reach: F32 = 9

const slate = srgb(0x343a52)
const soot = srgb(0x191820)
const ivory = srgb(0xfffae8)
const pale_gold = srgb(0xf8dda6)
const tan = srgb(0xa98246)

pub type Kind = poppy | sesame

// A seed that misses the dough isn't stuck, and is soon lost from sight. One that was stored with
// no `kind` is from before there was sesame.
pub data Seed { at: Vec2, luck: F32, age: F32, is_stuck: Bool, kind: Kind = :poppy }

// The jar has been `shaken` for this many milliseconds. The seeds are in the order that they fell,
// so a later one is drawn on top.
pub type Seeds { pub readonly all: gpu.Buffer<Seed>, pub readonly shaken: Shaken = 0 }
  claim @all.size == jar_size

// Only this many of the seeds, at the start of `all`, have left the jar.
pub fn Seeds.count(self) -> Size {
  claim result == @shaken * 600 / 1000 and result <= @all.size

  @shaken * seeds_a_second / 1000
}

pub fn Seeds.new() -> Seeds {
  in_jar = Seed { at: Vec2.zero(), luck: 0, age: 9, is_stuck: false }
  Seeds { all: gpu.Buffer.filled_by(jar_size, _ => in_jar) }
}

pub type SavedSeeds { all: List<Seed>, pub readonly shaken: Shaken }
  claim @all.size == jar_size

pub SavedSeeds is Bytes

pub fn Seeds.save(self) -> SavedSeeds { SavedSeeds { all: await @all.read(), shaken: @shaken } }

pub fn SavedSeeds.restore(self) -> Seeds { Seeds { all: gpu.Buffer.of(@all), shaken: @shaken } }

// The jar moves `from` one place `to` another in this time. Dough is only found west of `door`.
pub fn Seeds.shake(
  edit self,
  kind: Kind,
  from: Vec2,
  to: Vec2,
  time: Tick,
  body: Sheet,
  door: F32,
) {
  claim @shaken == min(old @shaken + time, jar_lasts)

  // The new seeds go in the next free places, whatever their kind.
  claim before pour(_, first, last, poured) {
    first == old @count()
      and last == min(old @shaken + time, jar_lasts) * 600 / 1000
      and poured == kind
  }

  first = @count()
  @shaken = min(@shaken + time, jar_lasts)
  last = @count()
  @all.edit_items((edit all) => pour(edit all, first, last, kind, from, to, body, door))
}

fn pour(
  edit all: [Seed],
  first: Size,
  last: Size,
  kind: Kind,
  from: Vec2,
  to: Vec2,
  body: Sheet,
  door: F32,
) {
  // A new seed never takes the place of an old one.
  claim every k, before in old all { k >= first or identical(all[k], before) }

  // Each is of the kind that's being shaken.
  claim every k, seed in all {
    if first <= k < last { seed.kind == kind }
  }

  gpu.each(edit all, (k, edit seed) => {
    if first <= k < last {
      spread = direction(random(k * 4) * tau) * sqrt(1 - sqrt(random(k * 4 + 1))) * 4.5
      at = from.mix(to, random(k * 4 + 2)) + spread
      is_stuck = body.at(at).depth > 0 and at.x < door
      seed = Seed { at, luck: random(k * 4 + 3), age: 0, is_stuck, kind }
    }
  })
}

pub fn Seeds.follow(edit self, motion: Flow, body: Sheet, cuts: Tangle, seconds: F32) {
  if @count() == 0 { return }
  @all.edit_items((edit all) => carry(edit all, motion, body, cuts, seconds))
}

fn carry(edit all: [Seed], motion: Flow, body: Sheet, cuts: Tangle, seconds: F32) {
  // No seed ever comes unstuck, or changes its kind.
  claim every k, before in old all { all[k].is_stuck == before.is_stuck }
  claim every k, before in old all { all[k].kind == before.kind }

  gpu.each(edit all, (_, edit seed) => {
    seed.age += seconds
    if seed.is_stuck {
      seed.at =
        body.back_from_edge(rocks.kept_clear(parted(motion.carry(seed.at), cuts)), motion.door)
    }
  })
}

// The lips of an opening cut take the seeds aside with them.
fn parted(at: Vec2, cuts: Tangle) -> Vec2 {
  knot = cuts.nearest(at)
  nearness = smoothstep(parting_reach, 0, (at - knot.at).length() - knot.half_width)
  at + (at - knot.at).normalize_or_zero() * (knot.widening * nearness)
}

// A seed falls from above, so it starts large and away from its shadow.
fn Seed.height(self) -> F32 { smoothstep(0.12 + @luck * 0.2, 0, @age) }

pub fn Seed.older_by(self, seconds: F32) -> Seed { Seed { ..self, age: @age + seconds } }

pub fn Seed.quad(self, shot: Shot) -> Quad {
  reach: F32 = if @kind == :sesame { 0.75 } else { 0.5 }
  Quad.square(@at, if @is_stuck or @age < 1 { reach + shot.pixel + @height() * 4 } else { 0 })
}

// `doneness` is that of the dough under it.
pub fn Seed.color_at(self, place: Vec2, doneness: F32, shot: Shot) -> Rgba {
  offset = place - @at + vec2(0, @height() * 3.5)
  outline = @outline(offset)

  // Sesame's shadow is faint, and fainter as it falls, or a shower would darken the pale heap
  // below.
  shade: F32 = if @kind == :sesame { 0.2 * (1 - @height()) } else { 0.3 }

  var color = shading.transparent
  coat(edit color, srgb(0x5a3810), shot.cover(@outline(place - @at + sunward * 0.13)) * shade)
  match @kind {
    :poppy => {
      glint = smoothstep(0.14, 0, (offset - sunward * 0.09).length())
      coat(edit color, soot.mix(slate, @luck) + glint * 0.06, shot.cover(outline))
    }
    :sesame => {
      // Only its edge tells it from raw dough. On the crust, a wide one would dull a patch of it.
      edge = mix(0.06, 0.03, doneness)
      husk = ivory.mix(pale_gold, doneness) * (0.88 + @luck * 0.12)
      coat(edit color, tan.mix(husk, shot.cover(outline + edge)), shot.cover(outline))
    }
  }

  color * min(0.45 / shot.pixel, 1) * (if @is_stuck { 1 } else { smoothstep(1, 0.3, @age) })
}

// How far outside the seed a place is, given its `offset` from the seed's middle.
fn Seed.outline(self, offset: Vec2) -> F32 {
  at = seen_facing(offset, direction(@luck * 400))
  scale = 0.8 + @luck * 0.35 + @height()
  match @kind {
    :poppy => oval(at, vec2(0.25, 0.17) * scale)
    :sesame => teardrop(at, vec2(0.5, 0.27) * scale)
  }
}
