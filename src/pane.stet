// A pane of glass, and the opening that it's for.
import ./site { Point }
import ./units { PositiveWeight, Weight }

pub type Name = Text where not it.is_blank(), "can't be blank"

pub data Opening { name: Name, place: Point }

pub data Pane {
  name: Name,
  opening: Opening,
  listed_weight: PositiveWeight,
  rigging: Weight,
  blocks: List<Name>,  // The openings that can't be reached once this pane is set.
}
