// A design as a JSON file. Rules and tables name their columns, so that a person can read it.
import file_changes { Snapshot }
import io
import json { Json }
import ./columns { Columns, project, values_in }
import ./design { Design }
import ./rules { Rule }
import ./trial { proposed_tables }

data SavedRule { given: List<Text>, decided: Text }

data Saved {
  columns: List<Text>,
  rows: List<List<Text>>,
  confirmed: List<SavedRule> = [],
  // This is for whoever reads the file. The program works it out again.
  proposal: List<List<Text>> = [],
  own_split: List<List<Text>> = [],
}

Saved is Json { is_saved = true }

pub data Invalid { reason: Text }

// The saved tables are these tables, with each column given by its name.
spec fn spell_out(saved: [List<Text>], tables: [Columns], names: [Text]) -> Bool {
  saved.size == tables.size and every at, table in tables { saved[at] == values_in(names, table) }
}

spec fn SavedRule.spells_out(self, rule: Rule, names: [Text]) -> Bool {
  @given == values_in(names, rule.given) and names.get(rule.decided) == @decided
}

// All that the learner made is in the file.
spec fn Saved.records(self, design: Design) -> Bool {
  @columns == design.names
    and @rows == design.rows
    and spell_out(@own_split, design.split, design.names)
    and @confirmed.size == design.confirmed.size
    and every at, rule in design.confirmed { @confirmed[at].spells_out(rule, design.names) }
}

pub fn encode(design: Design) -> Text {
  claim json.try_decode<Saved>(result) is some(saved)
    and saved.records(design)
    and spell_out(saved.proposal, proposed_tables(design), design.names)

  saved = Saved {
    columns: design.names,
    rows: design.rows,
    confirmed: design.confirmed.map(rule => {
      SavedRule { given: project(design.names, rule.given), decided: design.names[rule.decided] }
    }),
    proposal: proposed_tables(design).map(table => project(design.names, table)),
    own_split: design.split.map(table => project(design.names, table)),
  }

  json.pretty(json.encode(saved)) + "\n"
}

fn position(name: Str, names: [Text]) -> Size {
  claim if succeeds { result < names.size and names[result] == name }

  names.find_where(it => it == name)
    else fail Invalid { reason: "There's no column {json.quote(name)}." }
}

// The columns have just these names, in any order.
spec fn are_called(columns: [Size], wanted: [Text], names: [Text]) -> Bool {
  (every column in columns { column < names.size and wanted.has(names[column]) })
    and every name in wanted {
      any column in columns { names.get(column) == name }
    }
}

fn positions(wanted: [Text], names: [Text]) -> Columns {
  claim if succeeds { are_called(result, wanted, names) }

  Set.of(wanted.map(name => position(name, names))).keys().sorted()
}

spec fn SavedRule.means(self, rule: Rule, names: [Text]) -> Bool {
  are_called(rule.given, @given, names) and names.get(rule.decided) == @decided
}

// The design has all that the file says, and no confirmed rule that it doesn't.
spec fn Saved.opens_as(self, design: Design) -> Bool {
  design.names == @columns
    and design.rows == @rows
    and (every rule in design.confirmed {
      any said in @confirmed { said.means(rule, @columns) }
    })
    and (every said in @confirmed {
      any rule in design.confirmed { said.means(rule, @columns) }
    })
    and design.split.size == @own_split.size
    and every at, table in design.split { are_called(table, @own_split[at], @columns) }
}

fn design_from(saved: Saved) -> Design {
  claim if succeeds { saved.opens_as(result) }

  names = saved.columns
  var loaded = Design.new(names, saved.rows)
  for said in saved.confirmed {
    invariant loaded.names == names and loaded.rows == saved.rows

    loaded.confirm(Rule {
      given: positions(said.given, names),
      decided: position(said.decided, names),
    })
  }

  loaded.set_split(saved.own_split.map(table => positions(table, names)))
  loaded
}

pub fn decode(contents: [u8]) -> Design fails Invalid {
  claim if succeeds { json.decode_saved<Saved>(contents).opens_as(result) }

  saved = json.decode_saved<Saved>(contents) catch e { fail Invalid { reason: "{e}" } }
  design_from(saved) catch design.Refusal(refusal) { fail Invalid { reason: refusal.message } }
}

// A design's file, and what it held when this program last read or wrote it. A new one is only a
// name so far, and any file that has that name is someone else's.
pub type DesignFile { pub readonly path: Path, seen: Snapshot, pub readonly is_new: Bool = false }

// `gone` is a failure which shows that the design's own file is no longer there.
pub type SaveResult = saved | changed_elsewhere | name_taken | failed(Text) | gone(Text)

// `had_file` is whether the design's own file was at that path when it was last seen.
fn failure(error: io.Error, had_file: Bool) -> SaveResult {
  // The reason comes first, since a long path runs off the screen.
  reason = "{error.reason}: {error.path}"
  is_gone = had_file and error.reason is :missing | :not_folder | :is_folder | :not_file
  if is_gone { :gone(reason) } else { :failed(reason) }
}

pub fn DesignFile.open(take path: Path) -> DesignFile {
  DesignFile { seen: file_changes.snapshot(path), path }
}

// For a design that has never been saved. It doesn't look at what's at the path.
pub fn DesignFile.new(take path: Path) -> DesignFile {
  DesignFile { path, seen: Snapshot { bytes: none }, is_new: true }
}

// Returns none if the file doesn't exist yet.
pub fn DesignFile.design(self) -> Design? { decode(try @seen.bytes) }

pub fn DesignFile.has_design(self) -> Bool {
  (@design() is not none) catch _ { false }
}

// Fails if the file doesn't exist.
pub fn DesignFile.contents(self) -> [u8] { @seen.bytes else fail io.error(@path, :missing) }

// Every save ends here. Leaves the file alone if it isn't as it was last seen, unless `overwrites`
// is set.
fn DesignFile.write(edit self, design: Design, overwrites: Bool) -> SaveResult {
  claim never uses files except [io.save, Snapshot.replace_if_unchanged]
  claim before io.save(path, written, _) {
    overwrites and path == old @path and written == encode(design)
  }

  claim before Snapshot.replace_if_unchanged(seen, path, written, _) {
    path == old @path and seen.bytes == (old @seen).bytes and written == encode(design)
  }

  // It says that the design is saved only if it is, and takes no other change to the file as seen.
  claim if result is :saved {
    io.save returned _ or Snapshot.replace_if_unchanged returned _
  }

  claim if result is :saved {
    @seen.bytes is some(seen) and seen == encode(design)
  } else {
    @seen.bytes == (old @seen).bytes
  }

  contents = encode(design)
  (if overwrites {
    io.save(@path, contents)
  } else {
    @seen.replace_if_unchanged(@path, contents)
  }) catch e {
    if e.reason is :changed { return :changed_elsewhere }
    return failure(e, had_file: @seen.bytes is not none)
  }

  @seen.bytes = contents.into_bytes()
  :saved
}

// Whether the path is this file's, however it's spelled. A hard link isn't, since a save parts it
// from the file. If a folder can't be searched, only the spelling is left to go by.
fn DesignFile.is_at(self, path: Path) -> Bool {
  (io.is_within(path, @path) and io.is_within(@path, path)) catch _ {
    path.display() == @path.display()
  }
}

// Fails for a folder or a device. A save to /dev/null would succeed, and keep nothing.
fn has_file(path: Path) -> Bool {
  found = io.stat(path) else return false
  if found.kind is :file { return true }
  fail io.error(path, if found.kind is :folder { :is_folder } else { :not_file })
}

// Saves at `path`, which is the design's file from then on. Leaves any other file that's there
// alone, unless `overwrites` is set.
pub fn DesignFile.save_as(edit self, path: Path, design: Design, overwrites: Bool) -> SaveResult {
  // It writes only at that path, and expects to find nothing there unless it's the present file.
  claim before DesignFile.write(target, written, is_forced) {
    target.path == path
      and written == design
      and is_forced == overwrites
      and (target.seen.bytes is none
        or (DesignFile.is_at(_, path) returned true and target.seen.bytes == (old @seen).bytes))
  }

  // A design that has never been saved has no file of its own to replace.
  claim before DesignFile.write(target, _, _) { not old @is_new or target.seen.bytes is none }

  claim if result is :saved {
    DesignFile.write returned :saved
      and @path == path
      and @seen.bytes is some(seen)
      and seen == encode(design)
  } else {
    @path == old @path and @seen.bytes == (old @seen).bytes
  }

  is_own = not @is_new and @is_at(path)
  is_taken = has_file(path) catch e {
    return failure(e, had_file: is_own and @seen.bytes is not none)
  }

  if is_taken and not is_own and not overwrites { return :name_taken }

  var target = DesignFile { path, seen: if is_own { @seen } else { Snapshot { bytes: none } } }
  outcome = target.write(design, overwrites)
  if outcome is :saved { self = target }
  if outcome is :changed_elsewhere and not is_own { :name_taken } else { outcome }
}

// Saves in the design's own file. Leaves someone else's file or changes alone, unless `overwrites`
// is set.
pub fn DesignFile.save(edit self, design: Design, overwrites: Bool) -> SaveResult {
  // It writes only at its own path, and expects to find there what it last saw, or else nothing.
  claim before DesignFile.write(target, written, is_forced) {
    target.path == old @path
      and written == design
      and is_forced == overwrites
      and if old @is_new {
        target.seen.bytes is none
      } else {
        target.seen.bytes == (old @seen).bytes
      }
  }

  claim if result is :saved {
    DesignFile.write returned :saved and @seen.bytes is some(seen) and seen == encode(design)
  } else {
    @seen.bytes == (old @seen).bytes
  }

  // A new design has no file of its own yet, so its first save is one under a new name.
  if @is_new { @save_as(@path, design, overwrites) } else { @write(design, overwrites) }
}
