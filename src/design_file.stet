// A design as a JSON file. Rules and tables name their columns, so that a person can read it.
import file_changes { Snapshot }
import io
import json { Json }
import ./columns { Columns }
import ./design { Design }
import ./proposal { propose }
import ./rules { Rule }

data SavedRule { given: List<Text>, decided: Text }

data Saved {
  columns: List<Text>,
  rows: List<List<Text>>,
  confirmed: List<SavedRule> = [],
  // This is for whoever reads the file. The program works it out again.
  proposal: List<List<Text>> = [],
  own_split: List<List<Text>> = [],
}

Saved is Json { is_saved = true }

pub data Invalid { reason: Text }

pub fn encode(design: Design) -> Text {
  saved = Saved {
    columns: design.names,
    rows: design.rows,
    confirmed: design.confirmed.map(rule => {
      SavedRule {
        given: columns.project(design.names, rule.given),
        decided: design.names[rule.decided],
      }
    }),
    proposal: propose(design.width(), design.usable_rules())
      .map(table => columns.project(design.names, table)),
    own_split: design.split.map(table => columns.project(design.names, table)),
  }

  json.pretty(json.encode(saved)) + "\n"
}

fn position(name: Str, names: [Text]) -> Size {
  names.find_where(it => it == name)
    else fail Invalid { reason: "There's no column {json.quote(name)}." }
}

fn positions(wanted: [Text], names: [Text]) -> Columns {
  Set.of(wanted.map(name => position(name, names))).keys().sorted()
}

fn design_from(saved: Saved) -> Design {
  names = saved.columns
  var loaded = Design.new(names, saved.rows)
  for rule in saved.confirmed {
    loaded.confirm(Rule {
      given: positions(rule.given, names),
      decided: position(rule.decided, names),
    })
  }

  loaded.set_split(saved.own_split.map(table => positions(table, names)))
  loaded
}

pub fn decode(contents: [u8]) -> Design fails Invalid {
  saved = json.decode_saved<Saved>(contents) catch e { fail Invalid { reason: "{e}" } }
  design_from(saved) catch design.Refusal(refusal) { fail Invalid { reason: refusal.message } }
}

// A design's file, and what it held when this program last read or wrote it.
pub type DesignFile { path: Path, seen: Snapshot }

pub type SaveResult = saved | changed_elsewhere | failed(Text)

pub fn DesignFile.open(take path: Path) -> DesignFile {
  DesignFile { seen: file_changes.snapshot(path), path }
}

// Returns none if the file doesn't exist yet.
pub fn DesignFile.design(self) -> Design? { decode(try @seen.bytes) }

// Leaves the file alone if something else has changed it, unless `overwrites` is set.
pub fn DesignFile.save(edit self, design: Design, overwrites: Bool) -> SaveResult {
  contents = encode(design)
  (if overwrites {
    io.save(@path, contents)
  } else {
    @seen.replace_if_unchanged(@path, contents)
  }) catch e {
    return if e.reason is :changed { :changed_elsewhere } else { :failed(e.unquoted()) }
  }

  @seen.bytes = contents.into_bytes()
  :saved
}
