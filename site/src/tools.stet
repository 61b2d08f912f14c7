// Which tool the person has chosen, and what the toolbar says of each.
import icons
import ./hand { Tool }
import ./seeds { Kind }

pub table Choice | label: Str | key: Str | icon: icons.Drawing {
  knead          | "Knead"    | "1"      | icons.pointer
  twist          | "Twist"    | "2"      | icons.shell
  seeds          | "Seeds"    | "3"      | icons.grip
  slash          | "Slash"    | "4"      | icons.slice
  look           | "Look"     | "5"      | icons.binoculars
}

pub const how_to_look = "Drag to look around. Scroll or pinch to zoom."

pub table hint(choice: Choice, kind: Kind, is_blade_blunt: Bool) -> Str {
  :knead | _       | _     => "Press to dent the dough. Drag to pull it into folds."
  :twist | _       | _     => "Hold to wind up the dough. Try it on a rock."
  :seeds | :poppy  | _     => "Shake on poppy seeds, then twist them into swirls."
  :seeds | :sesame | _     => "Shake on sesame, then twist it into swirls."
  :slash | _       | false => "Slash the dough. A nick by the van grows enormous."
  :slash | _       | true  => "The blade is blunt until tomorrow."
  :look  | _       | _     => how_to_look
}

pub table kind_label(kind: Kind) -> Str {
  :poppy  => "Poppy"
  :sesame => "Sesame"
}

pub var chosen = Choice.knead

// The kind of seed is remembered while another tool is in use.
pub var chosen_kind = Kind.poppy

// What a press puts in the hand. With no tool, a drag moves the camera.
pub live in_hand: Tool? = match @chosen {
  :knead => Tool.knead
  :twist => Tool.twist
  :seeds => Tool.seeds(@chosen_kind)
  :slash => Tool.slash
  :look => none
}

pub fn choose(choice: Choice) { @chosen = choice }

pub fn choose_kind(kind: Kind) { @chosen_kind = kind }

pub fn switch_kind() {
  @chosen_kind = match @chosen_kind {
    :poppy => :sesame
    :sesame => :poppy
  }
}
