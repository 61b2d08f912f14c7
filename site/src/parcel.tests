import shading { Vec2, vec2 }
import ./coast
import ./dough { Dough }
import ./hand { Hand, Tool }

test "a parcel can't be read if any byte of it is changed, or if it's cut short" (
  parcel: Parcel,
  at: u16,
  change: u8,
) {
  var wrapped = parcel.wrap()
  place = Int(at) % wrapped.size
  expect unwrap(wrapped) == parcel and unwrap(wrapped[..place]) is none
  wrapped[place] ^= change
  expect (unwrap(wrapped) is none) == (change != 0)
}

fn use(edit loaf: Dough, tool: Tool, places: [Vec2]) {
  var held = Hand(tool, places[0])
  for place in places { held.move_to(place) }
  for _ in 0..10 { loaf.step(loaf.door, 100, deed: held.step(0.1)) }
  if tool == :slash { await loaf.slash(held.path) }
}

// A loaf with a fold to the north at 90 paces, a leaf at 35, a V at 60, sesame at 75 and poppy
// at 110. It's quicker to make than a real one, since only the first 130 paces are worked out.
pub fn sample_loaf() -> SavedDough {
  var loaf = Dough(3, length: 130)
  for second in 1..=70 { loaf.step(min(F32(second) * 4.4, 130), 1000) }
  use(edit loaf, :slash, [vec2(25, 4), vec2(45, 4)])
  use(edit loaf, :slash, [vec2(54, -2), vec2(60, 12), vec2(66, -2)])
  use(edit loaf, :knead, [vec2(90, -4), vec2(90, -60)])
  for _ in 0..20 { loaf.step(130, 1000) }
  use(edit loaf, :seeds(:poppy), [vec2(110, 12)])
  use(edit loaf, :seeds(:sesame), [vec2(75, 12)])
  loaf.step(coast.causeway_length, 1000)
  await loaf.save()
}

test "a loaf that has been flattened comes back with the same shape, cuts and seeds" {
  set_time_limit(120s)
  loaf = sample_loaf()
  back = (unflatten(flatten(loaf)) else panic("it can't be read")).restore()
  expect await back.save() == loaf
  expect back.cuts.size == 2
    and back.seeds.count() == 1200
    and back.body.at(vec2(90, -30)).depth > 0
  expect back.seeds.all.items().count(seed => seed.kind == :sesame) == 600
}
