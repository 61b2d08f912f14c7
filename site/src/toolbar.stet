// The buttons along the bottom of the window, and the keys that do the same.
import icons { Icon }
import widgets/shortcuts { Command }
import widgets/tooltips { Tooltips }
import ./controls
import ./day { Phase }
import ./keeper
import ./loaf { Loaf }
import ./outing
import ./portrait
import ./seeds { Kind }
import ./tools { Choice }

live is_seeding = tools.chosen == :seeds

var listener = shortcuts.Listener()

pub fn press_key(event: KeyEvent, shows_tools: Bool) {
  if outing.is_away {
    if event.key == "Escape" { outing.go_to(:today) } else { controls.press_key(event) }
    return
  }

  commands = Choice.all.map(choice => Command { id: choice, label: choice.label, keys: choice.key })
  match @listener.press(event, commands) {
    some(:seeds) if shows_tools and @is_seeding and not event.repeat => tools.switch_kind()
    some(choice) => tools.choose(choice)
    none => controls.press_key(event)
  }
}

pub view Toolbar(phase: Phase, is_camera_free: Bool, is_blade_blunt: Bool, sitter: Loaf?) {
  <footer>
    if keeper.is_refused { <RefusalNotice/> }
    if is_camera_free { <Follow phase={phase}/> }
    if phase == :crossing { <Tools is_blade_blunt={is_blade_blunt}/> }
    if phase == :admiring {
      <p class="hint">{tools.how_to_look}</p>
      <div class="tray">
        <button class="primary" on.click={controls.send(:let_gulls_in)}>
          <Icon name={icons.bird}/>
          "Let in the gulls"
        </button>
        <SavePicture sitter={sitter}/>
      </div>
    }
  </footer>
  <Tooltips/>
}

pub view VisitBar(is_camera_free: Bool, sitter: Loaf?) {
  <footer>
    if is_camera_free { <Follow phase={:admiring}/> }
    <p class="hint">{tools.how_to_look}</p>
    <div class="tray">
      <button class="primary" on.click={outing.go_to(:today)}>
        <Icon name={icons.undo_2}/>
        "Back to today"
      </button>
      <SavePicture sitter={sitter}/>
    </div>
  </footer>
}

// The `sitter` is the loaf on the causeway, or none while there's no GPU to draw it with.
view SavePicture(sitter: Loaf?) {
  <button
    class="ghost"
    disabled={sitter is none}
    aria-busy={portrait.download.running}
    on.click={if sitter is some(loaf) { portrait.download(loaf) }}
  >
    <Icon name={icons.download}/>
    "Save picture"
  </button>
}

view RefusalNotice() {
  <div class="tray notice" role="alert">
    <p>"This loaf isn't kept. The browser is full, or has refused it."</p>
    <button aria-busy={keeper.is_busy} on.click={keeper.try_again()}>"Try again"</button>
  </div>
}

// This goes away when it's clicked, and leaves the dough under the second half of a double click.
// So it holds off the tools, as `Page` does for the shelf and a visit.
view Follow(phase: Phase) {
  <button
    class="follow small"
    on.pointerup={controls.hold_off_tools(event)}
    on.click={controls.send(:follow)}
  >
    <Icon name={icons.video}/>
    if phase == :crossing { "Back to the van" } else { "Back to the tour" }
  </button>
}

// This only shows while it has the focus.
view Sight() {
  <button
    type="button"
    class="sight"
    on.keydown.space={controls.press_space(event)}
    on.keyup.space={controls.lift_space()}
    on.blur={controls.lift_space()}
  >
    <span class="hint">"Hold Space to use the tool here. The arrow keys move it."</span>
  </button>
}

view Tools(is_blade_blunt: Bool) {
  <Sight/>
  <p class="hint">{tools.hint(tools.chosen, tools.chosen_kind, is_blade_blunt)}</p>
  if @is_seeding { <Kinds/> }

  // A tip above the tools would cover the choice of seeds.
  tip_side = if @is_seeding { "bottom" } else { "top" }

  <div class="tray" role="group" aria-label="Tools">
    for choice in Choice.all {
      <button
        class="ghost"
        aria-pressed={choice == tools.chosen}
        data-tip={choice.label}
        data-tip-side={tip_side}
        data-tip-keys={choice.key}
        on.click={tools.choose(choice)}
      >
        <Icon name={choice.icon}/>
        {choice.label}
      </button>
    }
  </div>
}

// These aren't radio buttons, which Tab would skip, and which would take the camera's arrow keys.
view Kinds() {
  <div class="tray kinds" role="group" aria-label="Kind of seed">
    for kind in Kind.all {
      <button
        class="ghost small"
        aria-pressed={kind == tools.chosen_kind}
        on.click={tools.choose_kind(kind)}
      >
        {tools.kind_label(kind)}
      </button>
    }
  </div>
}
