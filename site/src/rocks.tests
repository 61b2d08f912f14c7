// What a rock does to the dough that's worked against it.
import shading { direction, vec2 }
import ./dough { Dough }
import ./helpers/doughs { each_real_tick, play, risen_for, stroke, wait_on, work }
import ./helpers/measures { area_adrift, covers, has_cuts_on_dough, is_in_one_piece, stuck_seeds }

test "a twist on a rock winds the dough round to its far side" {
  set_time_limit(120s)
  var dough = risen_for(30)
  rock = coast.rocks[0]
  far_side = rock.at + vec2(0, rock.radius + 8)
  expect not covers(dough, far_side)
  work(edit dough, :twist, [rock.at + 3], tenths: 28)
  expect covers(dough, far_side) and not covers(dough, rock.at)
}

test "a strand that a long twist drags against a rock goes round the outside of it" {
  set_time_limit(5m)
  var dough = risen_for(30)
  rock = coast.rocks[0]
  finger = rock.at + vec2(9, -25)
  for _ in 0..25 {
    work(edit dough, :twist, [finger], tenths: 10)
    expect dough.gluten.knots.all(knot => (knot.at - rock.at).length() > rock.radius - 0.01)
    expect not covers(dough, rock.at)
  }

  expect dough.gluten.knots.count(knot => (knot.at - rock.at).length() < rock.radius + 0.1) > 3
  expect is_in_one_piece(dough)
}

test "a pull that grazes a rock leaves no scrap adrift" {
  set_time_limit(5m)
  var dough = risen_for(60)
  rock = coast.rocks[0]
  work(edit dough, :knead, [rock.at - vec2(25, 5), rock.at + vec2(50, 10)], tenths: 30)
  expect covers(dough, rock.at + vec2(30, 0)) and area_adrift(dough) == 0
}

test "a cut that's pulled round a rock doesn't trail in the sea behind it" {
  set_time_limit(5m)
  var dough = risen_for(30)
  rock = coast.rocks[0]
  work(edit dough, :slash, [vec2(58, 17), vec2(66, 17)])
  work(edit dough, :knead, [rock.at - vec2(0, 12), rock.at + vec2(0, 50)], tenths: 30)
  wait_on(edit dough, 30)
  expect dough.cuts[0].line.center().y > rock.at.y and has_cuts_on_dough(dough)
}

// The foot of the first rock reaches three paces from its middle, and the grid blurs that by one.
fn expect_nothing_in_rock(dough: Dough) {
  rock = coast.rocks[0]
  for k in 0..200 {
    expect not covers(dough, rock.at + direction(F32(k)) * F32(k) / 100)
  }

  expect stuck_seeds(dough).all(at => (at - rock.at).length() > 2.7)
  for link in dough.gluten.links() + dough.cut_links() {
    for k in 0..=8 {
      expect (link.from.at.mix(link.to.at, F32(k) / 8) - rock.at).length() > 2.7
    }
  }
}

test "a slash across a rock that's wrapped in dough cuts on each side of it" {
  set_time_limit(5m)
  var dough = risen_for(60)
  rock = coast.rocks[0]
  work(edit dough, :knead, [vec2(62, 12), vec2(62, 45)], tenths: 15)
  work(edit dough, :twist, [rock.at], tenths: 40)
  work(edit dough, :slash, [rock.at - vec2(9, 0), rock.at + vec2(9, 0)])
  expect dough.cuts.size == 2
  expect_nothing_in_rock(dough)
  wait_on(edit dough, 20)
  expect_nothing_in_rock(dough)
}

test "at a real screen's rate, flicks at a rock and at the van tear nothing and pass neither" {
  set_time_limit(10m)
  var dough = risen_for(22)
  (tick, rock) = (each_real_tick(), coast.rocks[0])
  work(edit dough, :seeds(:poppy), [vec2(50, 12), vec2(90, 10)], tenths: 2)
  work(edit dough, :slash, [vec2(52, 11), vec2(72, 11)])
  seed_count = stuck_seeds(dough).size
  expect seed_count > 80 and dough.cuts.size == 1
  for k in 0..6 {
    at_rock = stroke(:knead, [vec2(60 + F32(k), 8), vec2(62, 75)])
    at_van = stroke(:knead, [coast.road_at(dough.door - 20), coast.road_at(dough.door + 40)])
    play(edit dough, tick, 400, held: if k % 2 == 0 { at_rock } else { at_van })
    if k == 0 { expect covers(dough, rock.at - vec2(0, rock.radius)) }

    expect_nothing_in_rock(dough)
    expect is_in_one_piece(dough) and has_cuts_on_dough(dough)
    expect stuck_seeds(dough).count(at => covers(dough, at) and at.x < dough.door) == seed_count
    expect (dough.gluten.knots + dough.cuts[0].line.knots).all(knot => knot.at.x < dough.door)
  }
}
