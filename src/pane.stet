// A pane of glass, the opening that it's for, and what the cell shows for it.
import unicode
import ./site { Point }
import ./units { Kg, PositiveWeight, Weight }

// Names are shown to the crew, so one mustn't be able to forge a line of a prompt or of the order.
pub type Name = Text where is_printable(it), "must be one line of visible text"

fn is_printable(text: Str) -> Bool {
  not appearance(text).is_empty() and not text.chars.any(char => char.is_unsafe_to_print())
}

// What the crew can see of a name. They can't count on seeing a space at either end, the width of a
// gap, an invisible character, or whether an accent was typed apart from its letter.
pub fn appearance(name: Str) -> Text {
  var visible = ""
  for char in name.chars {
    if not unicode.is_default_ignorable(char) { visible.push_char(char) }
  }

  unicode.nfc(unicode.words(visible).join(" "))
}

pub data Opening { name: Name, place: Point }

pub data Pane {
  name: Name,
  opening: Opening,
  listed_weight: PositiveWeight,
  rigging: Weight,
  blocks: List<Name>,  // The openings that can't be reached once this pane is set.
}

// What the cell showed in one attempt. Together, they're the gross load with the pane raised.
pub data Weighing { tare: Kg, weight: PositiveWeight }
