// The buttons along the bottom of the window, and the keys that do the same.
import icons { Icon }
import widgets/shortcuts { Command }
import widgets/tooltips { Tooltips }
import ./controls
import ./day { Phase }
import ./hand { Tool }
import ./keeper
import ./loaf { Loaf }
import ./outing
import ./portrait
import ./seeds { Kind }

table Choice | label: Str | key: Str | hint: Str {
  knead      | "Knead"    | "1"      | "Press to dent the dough. Drag to pull it into folds."
  twist      | "Twist"    | "2"      | "Hold to wind up the dough. Try it on a rock."
  seeds      | "Seeds"    | "3"      | "Shake on poppy seeds, then twist them into swirls."
  slash      | "Slash"    | "4"      | "Slash the dough. A nick by the van grows enormous."
  look       | "Look"     | "5"      | "Drag to look around. Scroll or pinch to zoom."
}

fn Choice.tool(self, kind: Kind) -> Tool? {
  match self {
    :knead => Tool.knead
    :twist => Tool.twist
    :seeds => Tool.seeds(kind)
    :slash => Tool.slash
    :look => none
  }
}

table icon(choice: Choice) -> icons.Drawing {
  :knead => icons.pointer
  :twist => icons.shell
  :seeds => icons.grip
  :slash => icons.slice
  :look  => icons.binoculars
}

table label(kind: Kind) -> Str {
  :poppy  => "Poppy"
  :sesame => "Sesame"
}

table other(kind: Kind) -> Kind {
  :poppy  => :sesame
  :sesame => :poppy
}

live is_seeding = controls.tool is some(:seeds(_))

var listener = shortcuts.Listener()

pub fn press_key(event: KeyEvent, shows_tools: Bool) {
  if outing.is_away {
    if event.key == "Escape" { outing.go_to(:today) } else { controls.press_key(event) }
    return
  }

  commands = Choice.all.map(choice => Command { id: choice, label: choice.label, keys: choice.key })
  match @listener.press(event, commands) {
    some(:seeds) if shows_tools and @is_seeding and not event.repeat =>
      controls.choose(Tool.seeds(other(controls.kind)))
    some(choice) => controls.choose(choice.tool(controls.kind))
    none => controls.press_key(event)
  }
}

pub view Toolbar(phase: Phase, is_camera_free: Bool, is_blade_blunt: Bool, sitter: Loaf?) {
  <footer>
    if keeper.is_refused { <RefusalNotice/> }
    if is_camera_free { <Follow phase={phase}/> }
    if phase == :crossing { <Tools is_blade_blunt={is_blade_blunt}/> }
    if phase == :admiring {
      <p class="hint">{Choice.look.hint}</p>
      <div class="tray">
        <button class="primary" on.click={controls.send(:let_gulls_in)}>
          <Icon name={icons.bird}/>
          "Let in the gulls"
        </button>
        <SavePicture sitter={sitter}/>
      </div>
    }
  </footer>
  <Tooltips/>
}

pub view VisitBar(is_camera_free: Bool, sitter: Loaf?) {
  <footer>
    if is_camera_free { <Follow phase={:admiring}/> }
    <p class="hint">{Choice.look.hint}</p>
    <div class="tray">
      <button class="primary" on.click={outing.go_to(:today)}>
        <Icon name={icons.undo_2}/>
        "Back to today"
      </button>
      <SavePicture sitter={sitter}/>
    </div>
  </footer>
}

// The `sitter` is the loaf on the causeway, or none while there's no GPU to draw it with.
view SavePicture(sitter: Loaf?) {
  <button
    class="ghost"
    disabled={sitter is none}
    aria-busy={portrait.download.running}
    on.click={if sitter is some(loaf) { portrait.download(loaf) }}
  >
    <Icon name={icons.download}/>
    "Save picture"
  </button>
}

view RefusalNotice() {
  <div class="tray notice" role="alert">
    <p>"This loaf isn't kept. The browser is full, or has refused it."</p>
    <button aria-busy={keeper.is_busy} on.click={keeper.try_again()}>"Try again"</button>
  </div>
}

view Follow(phase: Phase) {
  <button
    class="follow small"
    on.pointerup={controls.hold_off_tools(event)}
    on.click={controls.send(:follow)}
  >
    <Icon name={icons.video}/>
    if phase == :crossing { "Back to the van" } else { "Back to the tour" }
  </button>
}

// This only shows while it has the focus.
view Sight() {
  <button
    type="button"
    class="sight"
    on.keydown.space={controls.press_space(event)}
    on.keyup.space={controls.lift_space()}
    on.blur={controls.lift_space()}
  >
    <span class="hint">"Hold Space to use the tool here. The arrow keys move it."</span>
  </button>
}

view Tools(is_blade_blunt: Bool) {
  <Sight/>
  if is_blade_blunt and controls.tool == :slash {
    <p class="hint">"The blade is blunt until tomorrow."</p>
  } else if controls.tool == :seeds(:sesame) {
    <p class="hint">"Shake on sesame, then twist it into swirls."</p>
  } else if Choice.all.first_where(choice => choice.tool(controls.kind) == controls.tool)
      is some(chosen) {
    <p class="hint">{chosen.hint}</p>
  }
  if @is_seeding { <Kinds/> }

  // A tip above the tools would cover the choice of seeds.
  tip_side = if @is_seeding { "bottom" } else { "top" }

  <div class="tray" role="group" aria-label="Tools">
    for choice in Choice.all {
      <button
        class="ghost"
        aria-pressed={choice.tool(controls.kind) == controls.tool}
        data-tip={choice.label}
        data-tip-side={tip_side}
        data-tip-keys={choice.key}
        on.click={controls.choose(choice.tool(controls.kind))}
      >
        <Icon name={icon(choice)}/>
        {choice.label}
      </button>
    }
  </div>
}

// These aren't radio buttons, which Tab would skip, and which would take the camera's arrow keys.
view Kinds() {
  <div class="tray kinds" role="group" aria-label="Kind of seed">
    for kind in Kind.all {
      <button
        class="ghost small"
        aria-pressed={kind == controls.kind}
        on.click={controls.choose(Tool.seeds(kind))}
      >
        {label(kind)}
      </button>
    }
  </div>
}
