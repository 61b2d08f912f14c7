import shading { vec2 }
import ./helpers/samples { sample_dough }

test "a parcel can't be read if any byte of it is changed, or if it's cut short" (
  parcel: Parcel,
  at: u16,
  change: u8,
) {
  var wrapped = parcel.wrap()
  place = Int(at) % wrapped.size
  expect unwrap(wrapped) == parcel and unwrap(wrapped[..place]) is none
  wrapped[place] ^= change
  expect (unwrap(wrapped) is none) == (change != 0)
}

test "a loaf that has been flattened comes back with the same shape, cuts and seeds" {
  set_time_limit(120s)
  dough = sample_dough()
  back = (unflatten(flatten(dough)) else panic("it can't be read")).restore()
  expect await back.save() == dough
  expect back.cuts.size == 2
    and back.seeds.count() == 1200
    and back.body.at(vec2(90, -30)).depth > 0
  expect back.seeds.all.items().count(seed => seed.kind == :sesame) == 600
}
