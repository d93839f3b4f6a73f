import ./examples { book_text, entry_text, job_text }
import ./job { Job }

fn example_p3() -> Pane { Job.parse(job_text()).panes[2] }

fn kept_for_p3(entry: Str) -> Weighing? {
  Book.parse(book_text([entry])).weighing_of(example_p3(), 2000)
}

test "an entry counts up to each of its limits" {
  (tare, weight): (Kg, PositiveWeight) =
    each((60, 412.5), (60, 205), (60, 2000), (2000, 410), (-2000, 410))
  expect kept_for_p3(entry_text("P3", tare, weight)) == Weighing { tare, weight }
}

test "an entry doesn't count past any of them" {
  (tare, weight): (Kg, Kg) = each((60, 204.9), (60, 0), (60, 2000.1), (2000.1, 410), (-2000.1, 410))
  expect kept_for_p3(entry_text("P3", tare, weight)) is none
}

test "an entry doesn't count for a pane that's named or listed otherwise" {
  (original, changed) = each(
    ("P3", "p3"),
    ("P3", "P3 "),
    ("410.0", "410.1"),
    ("410.0", "409.9"),
    ("60.0", "60.1"),
    ("60.0", "59.9"),
  )
  expect kept_for_p3(entry_text("P3", 61, 412.5).replace(original, changed)) is none
}

test "a missing or unknown field, or a bad number, is refused" {
  (original, changed) = each(
    (`"pane": "P3",`, ""),
    (`"listed_kg": 410.0,`, ""),
    (`"listed_rigging_kg": 60.0,`, ""),
    (`"tare_kg": 61.0,`, ""),
    (`, "weight_kg": 412.5`, ""),
    (`"pane"`, `"note": "", "pane"`),
    (`"pane"`, `"pane": "P2", "pane"`),
    (`"weighings"`, `"note": "", "weighings"`),
    ("410.0", "-410.0"),
    ("60.0", "-0.1"),
    ("412.5", "-412.5"),
    ("412.5", "412.55"),
    ("412.5", `"412.5 kg"`),
    ("412.5", "1e30"),
    ("61.0", "61.01"),
    ("61.0", "null"),
  )
  text = book_text([entry_text("P3", 61, 412.5)]).replace(original, changed)
  expect Book.parse(text) fails json.Error { .. }
}

test "only a list of weighings is a book" {
  expect Book.parse(book_text([])).entries.is_empty()
  expect Book.parse(each("", "[]", `{}`, `{"weighings": null}`)) fails json.Error { .. }
}

test "a pane is only repeated by exactly its name" {
  entries = ["P9", "P3", "P9 "].map(name => entry_text(name, 60, 410))
  expect Book.parse(book_text(entries)).entries.size == 3
  expect Book.parse(book_text(entries + [entries[0]])) fails RepeatedPane { name: "P9" }
}

test "any book that's written reads back the same" (entries: List<Entry>) {
  book = Book { entries: Map.of(entries, entry => (entry.pane, entry)) }
  expect Book.parse(book.encode()) == book
}
