// A plain file system to compare the package with, and the steps that both of them can take. The
// model is one map from whole paths to contents, and shares no code with the package.

import groupfs { Device, Existing, Problem, Session }

// With so few names, random paths often meet.
pub type Name = a | b
pub type Names = List<Name> where it.size <= 4

pub type Step =
  | make_directory(Names)
  | create(Names)
  | open_or_create(Names)
  | remove(Names)
  | rename(Names, Names, Existing)
  | rotate(Names, Names)
  | swap(Names, Names)
  | list(Names)
  | append(Names, u8)
  | read(Names)

// What a step returned, as text, or what it failed with.
pub type Outcome = ok(Text) | failed(Problem)

pub const device = Device { groups: 3, blocks_per_group: 5, block_size: 4 }

// A tree for tests to start from, so that most steps find something to work on.
pub const first_steps: List<Step> = [
  :make_directory([:a]),
  :make_directory([:b]),
  :make_directory([:a, :a]),
  :make_directory([:b, :b]),
  :make_directory([:a, :a, :b]),
  :create([:a, :b]),
  :create([:b, :b, :a]),
  :append([:a, :b], 6),
]

pub fn key(names: [Name]) -> List<Text> { names.map(name => "{name}") }

pub fn path(names: [Name]) -> Text { "/" + key(names).join("/") }

pub fn record(seed: u8) -> Text { "{seed}abcdefghijklmnopqrstuvwxyz".first_bytes(seed % 27) }

pub fn run(edit session: Session, step: Step) -> Outcome {
  var answer = ""
  match step {
    :make_directory(at) => session.make_directory(path(at))
    :create(at) => session.create(path(at)).close()
    :open_or_create(at) => session.open_or_create(path(at)).close()
    :remove(at) => session.remove(path(at))
    :rename(from, to, existing) => session.rename(path(from), path(to), existing)
    :rotate(from, to) => session.rotate(path(from), path(to)).close()
    :swap(one, other) => session.swap(path(one), path(other))
    :list(at) => for item in session.list(path(at)) { answer.add("{item.name} {item.kind}, ") }
    :append(at, seed) => answer = "{session.append(session.open(path(at)), record(seed))}"
    :read(at) => answer = session.read(session.open(path(at))).utf8_lossy()
  } catch problem {
    return :failed(problem)
  }

  :ok(answer)
}

// These are for feeds.tests. A live file says which feed has it, and one that was live keeps the
// number that it would have been archived under.
pub type State = plain | live(Int) | was_live(Int) | sealed

pub type Item = directory | file(Text, State)
pub data Model { items: Map<List<Text>, Item> = Map.of_pairs([([], :directory)]) }

pub fn Model.run(edit self, step: Step) -> Outcome {
  :ok(@answer(step) catch problem { return :failed(problem) })
}

pub fn Model.free_blocks(self) -> Int {
  15 - @items.values().sum(item => if item is :file(text, _) { text.size.ceil_div(4) } else { 0 })
}

fn Model.answer(edit self, step: Step) -> Text fails Problem {
  match step {
    :make_directory(at) => @add(key(at), :directory)
    :create(at) => @add(key(at), :file("", :plain))
    :open_or_create(at) => @open_or_create(key(at))
    :remove(at) => @remove(key(at))
    :rename(from, to, existing) => @rename(key(from), key(to), existing)
    :rotate(from, to) => {
      @check_move(key(from), key(to), :refuse)
      _ = @text(key(from))
      @rename(key(from), key(to), :refuse)
      @add(key(from), :file("", :plain))
    }
    :swap(one, other) => @swap(key(one), key(other))
    :list(at) => return @listing(key(at))
    :append(at, seed) => {
      @check_plain(key(at))
      return "{@append(key(at), record(seed))}"
    }
    :read(at) => return @text(key(at))
  }

  ""
}

pub fn Model.open_or_create(edit self, at: List<Text>) fails Problem {
  if @items.has(at) { _ = @text(at) } else { @add(at, :file("", :plain)) }
}

pub fn Model.remove(edit self, at: List<Text>) fails Problem {
  if at.is_empty() { fail :is_root }
  if @item(at) is :file(_, :live(_)) { fail :in_use }
  if @has_children(at) { fail :not_empty }
  _ = @items.swap_remove(at)
}

pub fn Model.rename(edit self, from: List<Text>, to: List<Text>, existing: Existing) fails Problem {
  @check_move(from, to, existing)
  if from == to { return }
  if [from, to].any(end => @items.get(end) is some(:file(_, :live(_)))) { fail :in_use }
  @move(from, to)
}

fn Model.swap(edit self, one: List<Text>, other: List<Text>) fails Problem {
  if one.is_empty() or other.is_empty() { fail :is_root }
  @check_parents(one)
  @check_parents(other)
  swapped = [@item(one), @item(other)]
  if one == other { return }
  if swapped.any(item => item is :file(_, :live(_))) { fail :in_use }
  if is_below(one, other) or is_below(other, one) { fail :into_itself }
  @move(one, ["aside"])
  @move(other, one)
  @move(["aside"], other)
}

pub fn Model.check_plain(self, at: List<Text>) fails Problem {
  if @item(at) is :file(_, :live(_)) { fail :in_use }
  if @item(at) is :file(_, :sealed) { fail :sealed }
}

pub fn Model.append(edit self, at: List<Text>, added: Str) -> Size fails Problem {
  :file(before, state) = @item(at) else fail :is_a_directory
  after = before + added
  if after.size.ceil_div(4) - before.size.ceil_div(4) > @free_blocks() { fail :no_space }
  @items[at] = :file(after, state)
  before.size
}

pub fn Model.check_parents(self, at: [Text]) fails Problem {
  for depth in 0..at.size {
    parent = @items.get(at[..depth]) else fail :not_found
    if parent is :file(_, _) { fail :not_a_directory }
  }
}

fn Model.item(self, at: [Text]) -> Item fails Problem {
  @check_parents(at)
  @items.get(at) else fail :not_found
}

pub fn Model.text(self, at: [Text]) -> Text fails Problem {
  :file(text, _) = @item(at) else fail :is_a_directory
  text
}

pub fn Model.listing(self, at: List<Text>) -> Text fails Problem {
  if @item(at) is :file(_, _) { fail :not_a_directory }
  var lines = ""
  for child in @items.keys()
      .filter(other => other.size == at.size + 1 and is_below(other, at))
      .sorted() {
    lines.add("{child[at.size]} {if @item(child) is :directory { "directory" } else { "file" }}, ")
  }

  lines
}

fn Model.add(edit self, at: List<Text>, item: Item) fails Problem {
  @check_parents(at)
  if @items.has(at) { fail :exists }
  @items[at] = item
}

fn is_below(inner: [Text], outer: [Text]) -> Bool {
  inner.size > outer.size and inner[..outer.size] == outer
}

fn Model.has_children(self, at: [Text]) -> Bool { @items.any((other, _) => is_below(other, at)) }

// These are Linux's rules, in its order.
fn Model.check_move(self, from: [Text], to: [Text], existing: Existing) fails Problem {
  if from.is_empty() or to.is_empty() { fail :is_root }
  @check_parents(from)
  @check_parents(to)
  moved = @item(from)
  if is_below(to, from) { fail :into_itself }
  replaced = @items.get(to) else return
  if existing is :refuse { fail :exists }
  if from == to { return }
  if is_below(from, to) { fail :not_empty }
  if moved is :directory and replaced is not :directory { fail :not_a_directory }
  if moved is not :directory and replaced is :directory { fail :is_a_directory }
  if @has_children(to) { fail :not_empty }
}

pub fn Model.move(edit self, from: List<Text>, to: List<Text>) {
  _ = @items.swap_remove(to)
  @items = Map.of(@items.entry_list(), entry => {
    is_moved = entry.key == from or is_below(entry.key, from)
    (if is_moved { to + entry.key[from.size..] } else { copy entry.key }, copy entry.value)
  })
}

// What a snapshot can see of the model.
pub fn Model.without_numbers(take self) -> Model {
  for at in @items.keys() {
    if @items[at] is :file(text, :was_live(_)) { @items[at] = :file(text, :plain) }
  }

  self
}

// Reads the whole volume back through its root.
pub fn snapshot() -> Model {
  session = Session.new()
  var found = Model {}, to_visit: List<List<Text>> = [[]]
  while to_visit.pop() is some(directory) {
    for listed in session.list("/" + directory.join("/")) {
      at = directory + [copy listed.name]
      if listed.kind is :directory {
        found.items[at] = :directory
        to_visit.push(at)
      } else {
        file = session.open("/" + at.join("/"))
        state: State = if file.is_sealed() { :sealed } else { :plain }
        found.items[at] = :file(session.read(file).utf8_lossy(), state)
      }
    }
  }

  found
}

// Whether every node and every used block is one that can be reached from the root.
pub fn is_all_accounted_for() -> Bool {
  found = snapshot()
  usage = groupfs.usage()
  usage.directories + usage.files == found.items.size
    and usage.free_blocks.sum() == found.free_blocks()
}

test "one thread's steps agree with the model" (steps: List<Step>) {
  with groupfs.Volume = groupfs.format(device) {
    var session = Session.new(), model = Model {}
    for step in first_steps + steps { expect run(edit session, step) == model.run(step) }
    expect snapshot() == model and is_all_accounted_for()
  }
}

// Each session has its own lane, so one that kept a name which another has moved would show here.
test "sessions that take turns agree with the model, and see the same tree" (steps: List<Step>) {
  with groupfs.Volume = groupfs.format(device) {
    var sessions = List.filled_by(3, _ => Session.new()), model = Model {}
    for turn, step in first_steps + steps {
      known = model.items.keys().map(at => at.filter_map(name => Name.from_name(name)))
      expect run(edit sessions[turn % 3], step) == model.run(step)
      for at in known.filter_map(names => Names.of(names)) {
        for edit session in sessions { expect run(edit session, :list(at)) == model.run(:list(at)) }
      }
    }
  }
}

test "every rename and swap among short paths agrees with the model" {
  var all: List<Names> = [[]]
  for index in 0..7 {
    for name in Name.all { all.push(all[index] + [name]) }
  }

  (from, to) = (each(all), each(all))
  step: Step = if each(true, false) {
    :rename(from, to, each(Existing.all))
  } else {
    :swap(from, to)
  }

  with groupfs.Volume = groupfs.format(device) {
    var session = Session.new(), model = Model {}
    for next in first_steps + [step] { expect run(edit session, next) == model.run(next) }
    expect snapshot() == model and is_all_accounted_for()
  }
}
