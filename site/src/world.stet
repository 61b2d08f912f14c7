// Everything that changes, and the order in which it does.
import gpu
import shading { Vec2 }
import ./camera { Bearing, Camera }
import ./coast
import ./day { Day, Tick }
import ./dough { Dough, SavedDough }
import ./feast { Feast }
import ./gulls { Gull }
import ./hand { Hand, Tool }
import ./loaf { Loaf }
import ./seeds { Seeds }
import ./van { Van }

// The van set off this many seconds before the page opened, so there's dough to play with at once.
const head_start = 26

// The crossing is saved this many milliseconds apart.
const between_saves = 10_000

// A pointer's place runs from (0, 0) to (1, 1) across the window.
pub type Input =
  | press(Tool, Vec2)
  | move(Vec2)
  | lift
  | look(at: Vec2, by: Vec2, scale: F32)
  | follow
  | let_gulls_in

pub type World {
  pub readonly today: Day,
  pub readonly dough: Dough,
  pub readonly flock: gpu.Buffer<Gull>,
  pub readonly time: F64 = 0,
  pub camera: Camera,
  pub readonly hand: Hand? = none,
}
  // The dough ends where the day says that it does.
  claim identical(@dough.door, coast.paces(@today.spilled()))
  // The jar hasn't been shaken for longer than the van has been driving.
  claim if @today.phase == :crossing { @dough.seeds.shaken * day.van_speed <= @today.spilled() }

pub fn World.new(take camera: Camera) -> World {
  var world = World { today: Day(), dough: Dough(1), flock: gulls.flock(), camera }
  for _ in 0..head_start { world.step(1000) }
  world
}

// A loaf on the causeway, for a visit or a picture.
pub fn World.showing(loaf: Loaf, camera: Camera) -> World {
  // It's all baked, and no gull has touched it.
  claim identical(result.today, Day.waiting())
  claim identical(result.camera.view(), camera.view()) and result.camera.is_free == camera.is_free
  claim result.camera.phase == :admiring

  World {
    today: Day.waiting(),
    dough: loaf.dough.restore(),
    flock: gulls.flock(),
    camera: camera.in_phase(:admiring),
  }
}

// A copy of today in memory, which is what it takes to carry on if the browser takes its GPU away.
pub type SavedWorld { pub readonly today: Day, pub readonly dough: SavedDough }
  claim identical(@dough.door, coast.paces(@today.spilled()))
  claim if @today.phase == :crossing { @dough.seeds.shaken * day.van_speed <= @today.spilled() }

pub fn World.save(self) -> SavedWorld { SavedWorld { today: @today, dough: await @dough.save() } }

// A page that opens on a loaf from the shelf carries on from this.
pub fn SavedWorld.admiring(loaf: Loaf) -> SavedWorld {
  claim identical(result.dough, loaf.dough.value) and result.today.phase == :admiring

  SavedWorld { today: Day.waiting(), dough: loaf.dough.value }
}

// Saving takes a few frames, so it's seldom done, and never while a hand would feel it.
pub fn SavedWorld.is_behind(self, world: World) -> Bool {
  if @today.phase != :crossing { return world.today.phase == :crossing }
  world.today.phase != :crossing
    or (world.hand is none and world.today.van - @today.van >= between_saves * day.van_speed)
}

// Once the van has arrived the loaf doesn't change, so the day goes on from the `latest` moment.
// If that's a crossing, it's the next morning's, which hasn't been copied yet.
pub fn SavedWorld.restore(self, latest: Day, camera: Camera) -> World {
  // A finished loaf never turns the day back, and is only on the road until the morning.
  claim if @today.phase != :crossing {
    if latest.phase != :crossing {
      identical(result.today, latest)
    } else {
      result.today.phase == :crossing and result.today.spilled() == 0 and is_fresh(result.dough)
    }
  }

  // An unfinished one carries on from where it was copied.
  claim if @today.phase == :crossing { identical(result.today, @today) }

  // The camera shows what it last did, however old the copy is, and has no phase to catch up with.
  claim identical(result.camera.view(), camera.view()) and result.camera.is_free == camera.is_free
  claim result.camera.phase == result.today.phase

  (today, dough) = if @today.phase == :crossing {
    (@today, @dough.restore())
  } else if latest.phase != :crossing {
    (latest, @dough.restore())
  } else {
    (Day(), Dough.after(@dough.ribbon()))
  }

  World { today, dough, flock: gulls.flock(), camera: camera.in_phase(today.phase) }
}

spec fn is_fresh(dough: Dough) -> Bool {
  dough.cuts.is_empty() and dough.dents.is_empty() and dough.seeds.count() == 0
}

// The van that's drawn.
pub fn World.van(self) -> Van {
  // Until it turns for home, its middle is half a van ahead of the end of the loaf.
  claim if @today.phase != :homeward { 6.3 < result.at.x - @dough.door < 6.4 }

  Van.of(@today)
}

// Where the van is, if it's out of sight during the crossing.
pub fn World.van_bearing(self) -> Bearing? {
  if @today.phase == :crossing { @camera.bearing_of(@van().at, van.half_width) } else { none }
}

// One frame: what the person has done since the last, and then the time that has passed.
pub fn World.play(edit self, inputs: [Input], time: Tick) {
  // A blade's line is always tried on the dough before it goes.
  claim if old @holds_blade() and not @holds_blade() { Dough.slash called }

  await @hear_all(inputs)
  if @today.arrives_within(time) { await @let_go() }
  @step(time)
  await @finish_gesture()
}

// A frame while the person is away. The `inputs` are the last of what they did before they left.
pub fn World.stand_still(edit self, inputs: [Input]) {
  // No time passes, and a blade is tried on the dough at once.
  claim @today.van == old @today.van and @today.in_van == old @today.in_van
  claim @today.baked == old @today.baked and @today.eaten == old @today.eaten
  claim not @holds_blade() and if old @holds_blade() { Dough.slash called }

  // After that, nothing changes.
  claim if inputs.is_empty() and not old @holds_blade() {
    identical(self, World { ..old self, hand: @hand })
  }

  await @hear_all(inputs)
  await @let_go()
}

// A frame of a visit, where all that can be done is to look.
pub fn World.look_around(edit self, inputs: [Input], time: Tick) {
  // No tool and no gull can reach the loaf.
  claim identical(self, World { ..old self, camera: @camera, time: @time })

  for input in inputs {
    if input is :look(at, by, scale) { @camera.look(at, by, scale) }
    if input is :follow { @camera.follow() }
  }

  seconds = F32(time) / 1000
  @time += seconds
  @camera.step(@today, seconds)
}

fn World.hear_all(edit self, inputs: [Input]) {
  claim if old @holds_blade() and not @holds_blade() { Dough.slash called }

  for input in inputs {
    invariant @holds_blade() or not old @holds_blade() or Dough.slash called

    if input is :press(_, _) { await @let_go() }
    @hear(input)
    await @finish_gesture()
  }
}

fn World.let_go(edit self) {
  if edit @hand is some(held) { held.lift() }
  await @finish_gesture()
}

fn World.holds_blade(self) -> Bool { @today.phase == :crossing and @hand?.tool == :slash }

fn World.hear(edit self, input: Input) {
  // A new hand never takes the place of a blade.
  proved require not (@holds_blade() and input is :press(_, _))
  claim @holds_blade() or not old @holds_blade()

  // Only a press changes the tool, or the kind of seed.
  claim if input is :press(tool, _) { @hand?.tool == tool } else { @hand?.tool == old @hand?.tool }

  claim identical(@dough, old @dough)
  claim if input is :let_gulls_in and old @today.phase == :admiring {
    @today.phase == :feasting and @today.eaten == 0
  } else {
    identical(@today, old @today)
  }

  match input {
    :press(tool, at) => @hand = Hand(tool, @camera.place_under(at))
    :move(at) => if edit @hand is some(held) { held.move_to(@camera.place_under(at)) }
    :lift => if edit @hand is some(held) { held.lift() }
    :look(at, by, scale) => @camera.look(at, by, scale)
    :follow => @camera.follow()
    :let_gulls_in => @today.let_gulls_in()
  }
}

fn World.step(edit self, time: Tick) {
  // The van's arrival never takes a blade away.
  proved require not (@holds_blade() and @today.arrives_within(time))
  claim @holds_blade() or not old @holds_blade()

  // Once the van has arrived, the loaf keeps the shape that it was given, with every cut and seed.
  claim if old @today.phase != :crossing and @today.phase != :crossing {
    identical(@dough, old @dough)
  }

  // Until then it keeps every cut and seed too, and the jar never runs out.
  claim if old @today.phase == :crossing {
    @dough.cuts.size == old @dough.cuts.size and @dough.seeds.count() >= old @dough.seeds.count()
  }

  claim if old @today.phase == :crossing {
    @dough.seeds.shaken
      == old @dough.seeds.shaken + (if old @hand?.tool is some(:seeds(_)) { time } else { 0 })
  }

  // The seeds that fall are of the kind that the hand came with, and it keeps that kind.
  claim before Seeds.shake(_, kind) { old @hand?.tool == :seeds(kind) }
  claim @hand is none or @hand?.tool == old @hand?.tool

  // Nothing of yesterday's is in the morning's dough.
  claim if old @today.phase != :crossing and @today.phase == :crossing { is_fresh(@dough) }

  // The loaf waits to be admired, but the van waits for no hand.
  claim if old @today.phase == :admiring { @today.phase == :admiring }
  claim if old @today.phase != :feasting { @today.phase != :feasting }
  claim if old @today.phase == :crossing {
    @today.van == min(old @today.van + time * day.van_speed, day.mile + day.van_lead)
  }

  seconds = F32(time) / 1000
  @time += seconds
  phase = @today.phase
  @today.pass(time)
  match phase {
    :crossing => {
      deed = if edit @hand is some(held) { held.step(seconds) } else { :nothing }
      @dough.step(coast.paces(@today.spilled()), time, deed: deed)
    }
    :baking | :admiring => {}
    :feasting => gulls.feed(edit @flock, @dough.body, Feast.of(@today), seconds)
    :homeward => gulls.scatter(edit @flock, seconds)
  }

  if phase == :homeward and @today.phase == :crossing {
    (@dough, @flock) = (Dough.after(@dough.fallen), gulls.flock())
  }

  if @today.phase != :crossing { @hand = none }
  @camera.step(@today, seconds, is_held: @hand is not none)
}

// This is apart from the step, since a slash has to wait for the GPU.
fn World.finish_gesture(edit self) {
  claim if @today.phase != :crossing { identical(@dough, old @dough) }

  // Before that, a blade that's lifted is always tried on the dough, and all it can do is add cuts.
  spec is_slashing = old @holds_blade() and old @hand is some(blade) and blade.is_done()
  claim @holds_blade() == (old @holds_blade() and not is_slashing)
  claim if is_slashing { Dough.slash called } else { identical(@dough, old @dough) }
  claim dough.has_only_gained_cuts(old @dough, @dough) and identical(@today, old @today)

  if @hand is some(held) and not held.is_done() { return }
  done = @hand.take() else return
  if done.tool == :slash and @today.phase == :crossing { await @dough.slash(done.path) }
}
