// The buttons along the bottom of the window.
import icons { Icon }
import ./controls
import ./hand { Tool }

data Face { label: Text, icon: icons.Drawing, hint: Text }

fn face(tool: Tool) -> Face {
  match tool {
    :knead => Face {
      label: "Knead",
      icon: icons.pointer,
      hint: "Press to dent the dough. Drag to pull it into folds.",
    }
    :seeds => Face {
      label: "Seeds",
      icon: icons.grip,
      hint: "Shake on poppy seeds, then twist them into swirls.",
    }
    :slash => Face {
      label: "Slash",
      icon: icons.slice,
      hint: "Slash the dough. A nick near the van grows into a giant leaf.",
    }
    :twist => Face {
      label: "Twist",
      icon: icons.shell,
      hint: "Hold to wind up the dough. Try it on a rock.",
    }
  }
}

pub view Toolbar() {
  <footer>
    <p class="hint">{face(controls.tool).hint}</p>
    <div class="tray" role="group" aria-label="Tools">
      for tool in Tool.all {
        <button class="ghost" aria-pressed={tool == controls.tool} on.click={controls.choose(tool)}>
          <Icon name={face(tool).icon}/>
          {face(tool).label}
        </button>
      }
    </div>
  </footer>
}
