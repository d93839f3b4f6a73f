type Unseen = space | no_break_space | zero_width_space | soft_hyphen | byte_order_mark

table spelling(unseen: Unseen) -> Str {
  :space            => " "
  :no_break_space   => "\u{a0}"
  :zero_width_space => "\u{200b}"
  :soft_hyphen      => "\u{ad}"
  :byte_order_mark  => "\u{feff}"
}

fn spell(run: [Unseen]) -> Text { run.map(unseen => "{spelling(unseen)}").join("") }

test "only the visible words of a name count" (
  start: List<Unseen>,
  gap: List<Unseen>,
  end: List<Unseen>,
) {
  has_space = gap.any(unseen => unseen is :space | :no_break_space)
  expect appearance("{spell(start)}Bay{spell(gap)}1{spell(end)}")
    == if has_space { "Bay 1" } else { "Bay1" }
}

test "case, accents and other scripts are kept, however an accent was typed" {
  name = each("W1a", "W1A", "Fa\u{e7}ade", "Facade", "窓3")
  expect appearance(name) == name and appearance(unicode.nfd(name)) == name
}

test "no kind of space is a name" {
  for code in 0..0x10000 {
    char = Char.of(u32(code)) else continue
    if "{char}".is_blank() { expect Name.of("{char}") is none }
  }
}
