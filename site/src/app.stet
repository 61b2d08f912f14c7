// The page: it passes input to the world, and steps and draws it on each frame.
import browser
import gpu
import graphics
import icons { Icon }
import locale
import router
import widgets/dialog
import ./camera { Bearing, Camera }
import ./controls
import ./day { Day, Tick }
import ./headline { Headline }
import ./keeper
import ./marker { VanMarker }
import ./outing
import ./picture
import ./portrait
import ./shelf
import ./shelf_list { ShelfList }
import ./toolbar { Toolbar, VisitBar }
import ./world { SavedWorld, World }

// A loaf only leaves the shelf once the person has said so.
claim before shelf.remove(_) { dialog.confirm returned true }
claim never uses Storage.set except [shelf.put, shelf.stop_waiting, shelf.remove]

// A hidden tab gets no frames, so no step is longer than this many milliseconds.
const longest_step = 500
const most_pixels = 2_400_000

var screen: HTMLCanvasElement? = none
var has_gpu: Bool? = none
var has_opened = false

// Today's world lives in `task play`, and goes with the GPU. It's put back from this copy.
var saved: SavedWorld? = none

// These are as the latest frame left them.
var today = Day()
var todays_camera = Camera.unfitted()
var is_blade_blunt = false
var van_bearing: Bearing? = none

// A browser may take its GPU away, as after a long sleep, and then have none for a while.
task find_gpu {
  loop {
    @has_gpu = await gpu.start()
    if @has_gpu == true {
      await gpu.lost()
      @has_gpu = none
      portrait.download.stop()
    }

    await sleep(2s)
  }
}

task open {
  if await keeper.resume() is some(loaf) {
    @saved = SavedWorld.admiring(loaf)
    @today = Day.waiting()
  }

  @has_opened = true
}

task warn {
  run while keeper.is_at_risk

  await router.ask_before_leaving("This loaf isn't kept yet. Leave it?")
}

// Each turn of the loop is a frame of today.
task play {
  run while @has_opened and @has_gpu == true and @screen is some(canvas)

  var world = begin_or_carry_on(fit_to_window(canvas))
  var last_frame = await Window.next_frame()
  loop {
    now = await Window.next_frame()
    world.camera.aspect = fit_to_window(canvas)
    await move_on(edit world, now, time_between(last_frame, now))
    last_frame = now
    show_news(world)
    if outing.place is not :visit(_) { picture.draw(world, canvas) }
    await save_if_behind(world)
    await keeper.picture_and_store()
  }
}

fn begin_or_carry_on(aspect: F32) -> World {
  @todays_camera.aspect = aspect
  if @saved is some(saved) { saved.restore(@today, @todays_camera) } else { World(@todays_camera) }
}

fn move_on(edit world: World, now: F64, time: Tick) {
  began = world.today.phase
  if outing.is_away {
    await world.stand_still(controls.take_left_behind())
  } else {
    await world.play(controls.take_left_behind() + controls.take_inputs(now), time)
  }

  keeper.follow_day(began, world.today.phase)
}

fn show_news(world: World) {
  @today = world.today
  @todays_camera = world.camera
  @is_blade_blunt = world.dough.has_blunted_blade()
  @van_bearing = world.van_bearing()
}

fn save_if_behind(world: World) {
  if @saved is some(saved) and not saved.is_behind(world) { return }
  @saved = await world.save()

  // After the crossing, a day is only saved this once, and that copy's dough is the loaf.
  if world.today.phase != :crossing and @saved is some(arrived) { keeper.receive(arrived.dough) }
}

// An old loaf has a world of its own, and neither task can reach the other's.
task visit {
  run while @has_gpu == true and @screen is some(canvas) and outing.place is :visit(loaf)

  var world = World.showing(loaf, outing.visitors_camera)
  var last_frame = await Window.next_frame()
  loop {
    now = await Window.next_frame()
    world.camera.aspect = fit_to_window(canvas)
    world.look_around(controls.take_inputs(now), time_between(last_frame, now))
    last_frame = now
    outing.note_camera(world.camera)
    picture.draw(world, canvas)
  }
}

fn time_between(last_frame: F64, now: F64) -> Tick {
  (now.round() - last_frame.round()).to_int_clamped(0, longest_step)
}

// Returns the canvas's new width over its height.
fn fit_to_window(canvas: HTMLCanvasElement) -> F32 {
  graphics.resize_to_display(canvas, most_pixels)
  F32(max(canvas.width, 1)) / F32(max(canvas.height, 1))
}

view Page() {
  // No tool is any use once the dough is hard, or away from today.
  live has_tools = @today.phase == :crossing and not outing.is_away

  // With no GPU there's no toolbar either, but a press still waits to be heard.
  live shows_tools = @has_tools and @has_gpu != false

  <main
    class="light"
    on.keydown={toolbar.press_key(event, @shows_tools)}
    // Away from today, a click may close the shelf or leave a visit, and so uncover the dough for
    // the second half of a double click. They all come up to here, even one beside the shelf.
    on.pointerup={if outing.is_away { controls.hold_off_tools(event) }}
  >
    <canvas
      role="img"
      aria-label="A bread van crosses a causeway in a green sea, trailing a ribbon of rising dough."
      on.mount={@screen = element}
      on.pointerdown={controls.press(event, @has_tools)}
      on.pointermove={controls.move(event)}
      on.pointerup={controls.lift(event)}
      on.pointercancel={controls.lift(event)}
      on.wheel={controls.turn_wheel(event)}
      on.contextmenu={event.prevent_default()}
    ></canvas>
    if @has_gpu == false { <p class="alert">"This page needs WebGPU."</p> }
    if outing.place is :visit(loaf) {
      <Headline news="Baked {locale.date_time(loaf.label.arrival)}"/>
      <VisitBar
        is_camera_free={outing.visitors_camera.is_free}
        sitter={if @has_gpu == true { loaf } else { none }}
      />
    } else if @has_gpu != false {
      <Headline news={headline.news_of(@today)}/>
      <Toolbar
        phase={@today.phase}
        is_camera_free={@todays_camera.is_free}
        is_blade_blunt={@is_blade_blunt}
        sitter={if @has_gpu == true { keeper.todays } else { none }}
      />
      if @van_bearing is some(bearing) { <VanMarker bearing={bearing}/> }
    }
    <button type="button" class="to-shelf" on.click={outing.go_to(:shelf)}>
      <Icon name={icons.library}/>
      "Shelf"
    </button>
    if outing.place is :shelf { <ShelfList/> }
    <dialog.ConfirmDialog/>
  </main>
}
