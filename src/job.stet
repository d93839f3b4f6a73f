// Reads the engineer's job file.
import json { Json }
import ./chart { Chart, Row, is_sound_chart }
import ./pane { Name, Opening, Pane, appearance }
import ./site { Coordinate, Point }
import ./units { PositiveWeight, Weight }

// Two jobs are equal if their files say the same, whatever the order of their charts' rows or of
// their openings.
pub type Job {
  pub readonly crane: Point,
  pub readonly chart: Chart,
  pub readonly cell_range: PositiveWeight,
  pub readonly panes: List<Pane>,
  places: Map<Name, Point>,  // Of every opening, even one with no pane.
}
  // The crew can tell any two panes apart by their names, and by those of their openings.
  claim are_distinct(@panes)

spec fn look_different(a: Name, b: Name) -> Bool { appearance(a) != appearance(b) }

pub spec fn are_distinct(panes: [Pane]) -> Bool {
  every b in 0..panes.size {
    every a in 0..b {
      look_different(panes[a].name, panes[b].name)
        and look_different(panes[a].opening.name, panes[b].opening.name)
    }
  }
}

pub type JobError =
  | repeated_opening(Name)
  | repeated_pane(Name)
  | unknown_opening(pane: Name, opening: Name)
  | shared_opening(Name)

JobError is Shown {
  fn text(self) -> Text {
    match self {
      :repeated_opening(name) => "two openings are named {name}"
      :repeated_pane(name) => "two panes are named {name}"
      :unknown_opening(pane, opening) => "pane {pane} names opening {opening}, which isn't listed"
      :shared_opening(name) => "two panes are for opening {name}"
    }
  }
}

data JobFile {
  crane: Point,
  chart: List<Row>,
  cell_range_kg: PositiveWeight,
  openings: List<OpeningEntry>,
  panes: List<PaneEntry>,
}

data OpeningEntry { name: Name, x_m: Coordinate, y_m: Coordinate }

data PaneEntry {
  name: Name,
  opening: Name,
  weight_kg: PositiveWeight,
  rigging_kg: Weight,
  blocks: List<Name> = [],
}

JobFile is Json

spec fn is_as_entered(pane: Pane, entry: PaneEntry) -> Bool {
  pane.name == entry.name
    and pane.opening.name == entry.opening
    and pane.listed_weight == entry.weight_kg
    and pane.rigging == entry.rigging_kg
    and pane.blocks == entry.blocks
}

spec fn is_listed_at(entry: OpeningEntry, place: Point) -> Bool {
  entry.x_m == place.x_m and entry.y_m == place.y_m
}

// Nothing that the engineer wrote has been dropped, added or changed.
spec fn is_as_written(job: Job, file: JobFile) -> Bool {
  job.crane == file.crane
    and is_permutation(job.chart.rows, file.chart)
    and job.cell_range == file.cell_range_kg
    and job.panes.size == file.panes.size
    and every at in 0..job.panes.size { is_as_entered(job.panes[at], file.panes[at]) }
    and every pane in job.panes {
      any entry in file.openings {
        entry.name == pane.opening.name and is_listed_at(entry, pane.opening.place)
      }
    }
}

spec fn have_own_names(openings: [OpeningEntry]) -> Bool {
  every b in 0..openings.size {
    every a in 0..b { look_different(openings[a].name, openings[b].name) }
  }
}

spec fn have_own_names_and_openings(panes: [PaneEntry]) -> Bool {
  every b in 0..panes.size {
    every a in 0..b {
      look_different(panes[a].name, panes[b].name)
        and look_different(panes[a].opening, panes[b].opening)
    }
  }
}

spec fn lists(openings: [OpeningEntry], name: Name) -> Bool {
  any entry in openings { entry.name == name }
}

spec fn is_sound(file: JobFile) -> Bool {
  is_sound_chart(file.chart)
    and have_own_names(file.openings)
    and have_own_names_and_openings(file.panes)
    and every pane in file.panes {
      lists(file.openings, pane.opening)
        and every blocked in pane.blocks { lists(file.openings, blocked) }
    }
}

pub fn Job.parse(source: [u8]) -> Job {
  claim succeeds == (json.decode_strict<JobFile>(source) returns file and is_sound(file))
  claim if succeeds {
    json.decode_strict<JobFile>(source) returns file and is_as_written(result, file)
  }

  // Unknown fields are refused, since a misspelled "blocks" would otherwise drop a constraint.
  file = json.decode_strict<JobFile>(source)
  chart = Chart(file.chart)
  places = places_by_name(file.openings)
  panes = match_panes(file.panes, places)
  Job { crane: file.crane, chart, cell_range: file.cell_range_kg, panes, places }
}

fn places_by_name(openings: [OpeningEntry]) -> Map<Name, Point> {
  claim succeeds == have_own_names(openings)
  claim if succeeds {
    every entry in openings { result.has(entry.name) }
  }

  claim if succeeds {
    every name, place in result {
      any entry in openings { entry.name == name and is_listed_at(entry, place) }
    }
  }

  var places = Map<Name, Point>(), names = Set<Text>()
  for at, opening in openings {
    invariant every name in names {
      any earlier in 0..at { appearance(openings[earlier].name) == name }
    }

    invariant every earlier in 0..at { names.has(appearance(openings[earlier].name)) }

    if not names.add(appearance(opening.name)) { fail JobError.repeated_opening(opening.name) }
    places[opening.name] = Point { x_m: opening.x_m, y_m: opening.y_m }
  }

  places
}

fn match_panes(entries: [PaneEntry], places: Map<Name, Point>) -> List<Pane> {
  claim succeeds
    == (have_own_names_and_openings(entries) and every entry in entries {
      places.has(entry.opening) and every blocked in entry.blocks { places.has(blocked) }
    })

  claim if succeeds { are_distinct(result) }
  claim if succeeds {
    result.size == entries.size
      and every at in 0..result.size { is_as_entered(result[at], entries[at]) }
  }

  claim if succeeds {
    every pane in result { places.get(pane.opening.name) == pane.opening.place }
  }

  var panes = List<Pane>(), names = Set<Text>(), filled = Set<Text>()
  for at, entry in entries {
    invariant every name in names {
      any earlier in 0..at { appearance(entries[earlier].name) == name }
    }

    invariant every name in filled {
      any earlier in 0..at { appearance(entries[earlier].opening) == name }
    }

    invariant every earlier in 0..at {
      names.has(appearance(entries[earlier].name))
        and filled.has(appearance(entries[earlier].opening))
    }

    invariant have_own_names_and_openings(entries[..at])
    invariant every pane in panes {
      names.has(appearance(pane.name)) and filled.has(appearance(pane.opening.name))
    }

    if names.has(appearance(entry.name)) { fail JobError.repeated_pane(entry.name) }
    if filled.has(appearance(entry.opening)) { fail JobError.shared_opening(entry.opening) }
    place = places.get(entry.opening) else fail JobError.unknown_opening(entry.name, entry.opening)
    for blocked in entry.blocks {
      if not places.has(blocked) { fail JobError.unknown_opening(entry.name, blocked) }
    }

    names.add(appearance(entry.name))
    filled.add(appearance(entry.opening))
    panes.push(Pane {
      name: entry.name,
      opening: Opening { name: entry.opening, place },
      listed_weight: entry.weight_kg,
      rigging: entry.rigging_kg,
      blocks: entry.blocks,
    })
  }

  panes
}
