// The weighings that are kept from one run to the next.
import json { Json }
import ./pane { Pane, Weighing }
import ./units { Kg, PositiveWeight, Weight }

// The listed figures say which pane was weighed, since a later job may reuse its name.
pub data Entry {
  pane: Text,
  listed_kg: Weight,
  listed_rigging_kg: Weight,
  tare_kg: Kg,
  weight_kg: Weight,
}

data BookFile { weighings: List<Entry> }

BookFile is Json { is_saved = true }

pub type Book { pub readonly entries: Map<Text, Entry> }
  // Each entry is under its own pane's name, so no pane has two.
  claim every name, entry in @entries { entry.pane == name }

pub data RepeatedPane { name: Text }

RepeatedPane is Shown {
  fn text(self) -> Text { "two entries are for pane {@name}" }
}

pub fn Book.empty() -> Book { Book { entries: Map() } }

spec fn repeats_no_pane(entries: [Entry]) -> Bool {
  every b in 0..entries.size {
    every a in 0..b { entries[a].pane != entries[b].pane }
  }
}

// Names are compared exactly, and not by their looks as a job's are. Otherwise, respelling a pane
// in the job and weighing it again would leave a book that won't open.
pub fn Book.parse(source: [u8]) -> Book {
  claim succeeds
    == (json.decode_strict<BookFile>(source) returns file and repeats_no_pane(file.weighings))
  claim if succeeds {
    json.decode_strict<BookFile>(source) returns file and result.entries.values() == file.weighings
  }

  var entries = Map<Text, Entry>()
  for entry in json.decode_strict<BookFile>(source).weighings {
    if entries.has(entry.pane) { fail RepeatedPane { name: entry.pane } }
    entries[entry.pane] = entry
  }

  Book { entries }
}

spec fn counts(entry: Entry, pane: Pane, range: PositiveWeight) -> Bool {
  entry.pane == pane.name
    and entry.listed_kg == pane.listed_weight
    and entry.listed_rigging_kg == pane.rigging
    and entry.weight_kg * 2 >= pane.listed_weight
    and entry.weight_kg <= range
    and -range <= entry.tare_kg <= range
}

// Returns none if the pane has no entry that counts, and so has to be weighed.
pub fn Book.weighing_of(self, pane: Pane, range: PositiveWeight) -> Weighing? {
  claim (result is not none)
    == (@entries.get(pane.name) is some(entry) and counts(entry, pane, range))
  claim if result is some(weighing) {
    @entries.get(pane.name) is some(entry)
      and weighing.tare == entry.tare_kg
      and weighing.weight == entry.weight_kg
  }

  entry = try @entries.get(pane.name)
  if entry.listed_kg != pane.listed_weight or entry.listed_rigging_kg != pane.rigging {
    return none
  }

  if entry.weight_kg * 2 < pane.listed_weight or entry.weight_kg > range { return none }
  if entry.tare_kg < -range or entry.tare_kg > range { return none }
  Weighing { tare: entry.tare_kg, weight: entry.weight_kg }
}

pub fn Book.encode(self) -> List<u8> {
  claim any json.encode<BookFile>(file) returned _ {
    file.weighings == @entries.values() and repeats_no_pane(file.weighings)
  }

  concat([json.pretty(json.encode(BookFile { weighings: @entries.values() })), "\n"])
}

// Replaces any entry that the pane had.
pub fn Book.record(edit self, pane: Pane, weighing: Weighing) {
  claim @entries.get(pane.name) is some(entry)
    and entry.listed_kg == pane.listed_weight
    and entry.listed_rigging_kg == pane.rigging
    and entry.tare_kg == weighing.tare
    and entry.weight_kg == weighing.weight
  claim every other: Text {
    other == pane.name or @entries.get(other) == (old @entries).get(other)
  }

  @entries[pane.name] = Entry {
    pane: pane.name,
    listed_kg: pane.listed_weight,
    listed_rigging_kg: pane.rigging,
    tare_kg: weighing.tare,
    weight_kg: weighing.weight,
  }
}

pub fn Book.forget(edit self, panes: [Text]) {
  claim every name in panes { not @entries.has(name) }
  claim every other: Text {
    panes.has(other) or @entries.get(other) == (old @entries).get(other)
  }

  @entries.retain((name, _) => not panes.has(name))
}
