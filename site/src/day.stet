// The rules of a day: where the van is, and what has become of its dough.
// Distances are whole millimeters, and dough is measured by the length of road that it covers.

pub const mile = 1_609_344

// How far the middle of the van is from the dough that's falling out of its back door.
pub const van_lead = 16_000

// These speeds are in millimeters a millisecond.
pub const van_speed = 11
const sun_speed = 110
const gull_speed = 28
const homeward_speed = 100

pub type Phase = crossing | baking | admiring | feasting | homeward
pub type Length = Int where 0 <= it <= mile
pub type Milliseconds = Int where 0 <= it <= 60_000

// The dough is moved on by at most this many milliseconds at a time.
pub const longest_tick = 1000
pub type Tick = Int where 0 <= it <= longest_tick

pub type Day {
  pub readonly phase: Phase = :crossing,
  pub readonly van: Int = van_lead,
  pub readonly in_van: Length = mile,
  pub readonly raw: Length = 0,
  pub readonly baked: Length = 0,
  pub readonly eaten: Length = 0,
}
  // There's always exactly a mile of dough.
  claim @in_van + @raw + @baked + @eaten == mile
  // The van is just ahead of all that it has spilled, and only turns for home on a clear road.
  claim if @phase != :homeward { @van == @raw + @baked + @eaten + van_lead }
  claim van_lead <= @van <= mile + van_lead
  claim match @phase {
    :crossing => @in_van > 0 and @baked == 0 and @eaten == 0
    :baking => @in_van == 0 and @raw > 0 and @eaten == 0
    :admiring => @baked == mile
    :feasting => @in_van == 0 and @raw == 0 and @baked > 0
    :homeward => @eaten == mile and @van > van_lead
  }

pub fn Day.new() -> Day { Day {} }

// The loaf is all baked, and the gulls haven't been let in.
pub fn Day.waiting() -> Day {
  Day { phase: :admiring, van: mile + van_lead, in_van: 0, baked: mile }
}

// How much has left the van today.
pub fn Day.spilled(self) -> Length { mile - @in_van }

pub fn Day.arrives_within(self, time: Milliseconds) -> Bool {
  @phase == :crossing and @in_van <= time * van_speed
}

// How many milliseconds the sun has spent in baking today's loaf.
pub fn Day.baking_time(self) -> Int { (@baked + @eaten) / sun_speed }

pub fn Day.pass(edit self, time: Milliseconds) {
  // The loaf can be admired for ever, and waiting never lets the gulls in.
  claim if old @phase == :admiring { identical(self, old self) }
  claim if old @phase != :feasting { @phase != :feasting and @baked >= old @baked }

  // The van never backs into dough or bread.
  claim if @van < old @van { old @raw + old @baked == 0 and @raw + @baked == 0 }

  // Nothing else stalls.
  claim if time > 0 {
    match old @phase {
      :crossing => @van > old @van
      :baking => @baked > old @baked
      :admiring => true
      :feasting => @eaten > old @eaten
      :homeward => @van < old @van
    }
  }

  match @phase {
    :crossing => {
      length = min(time * van_speed, @in_van)
      (@in_van, @raw, @van) = (@in_van - length, @raw + length, @van + length)
      if @in_van == 0 { @phase = :baking }
    }
    :baking => {
      length = min(time * sun_speed, @raw)
      (@raw, @baked) = (@raw - length, @baked + length)
      if @raw == 0 { @phase = :admiring }
    }
    :admiring => {}
    :feasting => {
      length = min(time * gull_speed, @baked)
      (@baked, @eaten) = (@baked - length, @eaten + length)
      if @baked == 0 { @phase = :homeward }
    }
    :homeward => {
      @van -= time * homeward_speed
      if @van <= van_lead { self = Day() }
    }
  }
}

// This does nothing until the whole loaf is baked.
pub fn Day.let_gulls_in(edit self) {
  claim if old @phase == :admiring { @phase == :feasting and @baked == mile }
  claim if old @phase != :admiring { identical(self, old self) }

  if @phase == :admiring { @phase = :feasting }
}
