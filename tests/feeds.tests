// Feeds against the plain model, and among other threads.

import cores
import groupfs { Device, Feed, Position, Problem, Session }
import random
import sim
import tasks
import ./model {
  Model, Name, Names, Outcome, Step, device, is_all_accounted_for, key, path, record,
}
import ./races { random_path, random_step, set_up }

// There are two feeds, and a step on one that isn't open does nothing. `collect` takes the first
// file out of a feed's archive, and moves it to a path or else removes it.
type FeedStep =
  | plain(Step)
  | open(Int, Names, Names, Size)
  | close(Int)
  | append(Int, u8)
  | rotate(Int)
  | collect(Int, Names?)

fn random_feed_step(edit rng: random.Rng) -> FeedStep {
  feed = rng.below(2)
  match rng.below(24) {
    0..=3 => :plain(random_step(edit rng, 2))
    4..=5 => :plain(:append(random_path(edit rng, 2), u8(rng.below(3))))
    6..=10 => :open(feed, random_path(edit rng, 2), random_path(edit rng, 3)[1..], 1 + rng.below(6))
    11 => :close(feed)
    12 => :rotate(feed)
    13..=14 => :collect(feed, if rng.below(2) == 0 { none } else { random_path(edit rng, 2) })
    else => :append(feed, u8(rng.below(8)))
  }
}

fn run(edit session: Session, edit feeds: List<Feed?>, step: FeedStep) -> Outcome {
  var answer = ""
  match step {
    :plain(plain) => return model.run(edit session, plain)
    :open(n, live, archive, limit) => if feeds[n] is none {
      feeds[n] = session.open_feed(path(live), path(archive), limit)
    }
    :close(n) => feeds[n] = none
    :append(n, seed) => if feeds[n] is some(feed) {
      Position { number, offset } = session.append_to_feed(feed, record(seed))
      answer = "{number} {offset}"
    }
    :rotate(n) => if feeds[n] is some(feed) { answer = "{session.rotate_feed(feed) else 0}" }
    :collect(n, to) => if feeds[n] is some(feed)
        and session.list(feed.archive).first_where(listed => listed.name.size > 1) is some(first) {
      from = "{feed.archive}/{first.name}"
      if to is some(at) { session.rename(from, path(at)) } else { session.remove(from) }
    }
  } catch problem {
    return :failed(problem)
  }

  :ok(answer)
}

data PlainFeed { live: List<Text>, archive: List<Text>, limit: Size, number: Int }
data Plain { tree: Model, feeds: Map<Int, PlainFeed> = Map() }

// A step that fails changes nothing.
fn Plain.run(edit self, step: FeedStep) -> Outcome {
  if step is :plain(plain) { return @tree.run(plain) }
  var changed = copy self
  answer = changed.answer(step) catch problem { return :failed(problem) }
  self = changed
  :ok(answer)
}

fn Plain.answer(edit self, step: FeedStep) -> Text fails Problem {
  match step {
    :plain(_) => {}
    :open(n, live, archive, limit) => if not @feeds.has(n) {
      @open(n, key(live), key(archive), limit)
    }
    :close(n) => if @feeds.swap_remove(n) is some(closed) {
      at = @live_file(n)
      @tree.items[at] = :file(@tree.text(at), :was_live(closed.number))
    }
    :append(n, seed) => if @feeds.get(n)?.limit is some(limit) {
      (size, added) = (@tree.text(@live_file(n)).size, record(seed))
      if size > 0 and added != "" and size + added.size > limit { _ = @rotate(n) }
      offset = @tree.append(@live_file(n), added)
      return "{@feeds.get(n)?.number else 0} {offset}"
    }
    :rotate(n) => if @feeds.has(n) {
      return if @tree.text(@live_file(n)) == "" { "0" } else { "{@rotate(n)}" }
    }
    :collect(n, to) => if @feeds.get(n).map(feed => copy feed.archive) is some(archive)
        and @archived(archive).first() is some(name) {
      from = archive + [copy name]
      if to is some(at) { @tree.rename(from, key(at), :replace) } else { @tree.remove(from) }
    }
  }

  ""
}

fn Plain.open(edit self, n: Int, live: List<Text>, archive: List<Text>, limit: Size) fails Problem {
  archived = @archived(archive)
  @tree.open_or_create(live)
  @tree.check_plain(live)
  if @feeds.any((_, open) => open.live.last() == live.last() and open.archive == archive) {
    fail :in_use
  }

  numbers = archived.filter_map(name => name.strip_prefix("{live[live.size - 1]}.")?.to_int())
  var number = (numbers.max() else 0) + 1
  if @tree.items[live] is :file(text, :was_live(kept)) {
    if numbers.all(other => other < kept) { number = kept } else if text != "" { fail :exists }
  }

  @tree.items[live] = :file(@tree.text(live), :live(n))
  @feeds[n] = PlainFeed { live, archive, limit, number }
}

fn Plain.rotate(edit self, n: Int) -> Int fails Problem {
  feed = copy (@feeds.get(n) else panic("the feed isn't open"))
  target = feed.archive + ["{feed.live[feed.live.size - 1]}.{feed.number.zero_pad(6)}"]
  @tree.check_parents(feed.live)
  @tree.check_parents(target)
  if @live_file(n) != feed.live { fail :not_found }
  if @tree.items.has(target) { fail :exists }
  @tree.items[target] = :file(@tree.text(feed.live), :sealed)
  @tree.items[feed.live] = :file("", :live(n))
  @feeds[n] = PlainFeed { ..feed, number: feed.number + 1 }
  feed.number
}

fn Plain.live_file(self, n: Int) -> List<Text> {
  for at, item in @tree.items {
    if item is :file(_, :live(feed)) and feed == n { return at }
  }

  panic("a feed lost its file")
}

// The names in a directory that feeds have made.
fn Plain.archived(self, archive: List<Text>) -> List<Text> fails Problem {
  @tree.listing(archive).words().filter(word => word.has('.')).map(word => copy word)
}

test "sessions that take turns with two feeds agree with the model" (seed: u64) {
  with groupfs.Volume = groupfs.format(Device { ..device, latency: 1ms * Int(seed % 2) }) {
    var plain = Plain { tree: set_up(is_known: false) }, rng = random.new(seed)
    var sessions = List.filled_by(3, _ => Session.new()), feeds: List<Feed?> = [none, none]
    steps = List.filled_by(150, _ => random_feed_step(edit rng))
    for step in steps + [FeedStep.close(0), FeedStep.close(1)] {
      expect run(edit sessions[rng.below(3)], edit feeds, step) == plain.run(step)
    }

    expect model.snapshot() == plain.tree.without_numbers() and is_all_accounted_for()
  }
}

// What can happen to a feed. Those from `reopen` on close it first, and open it again afterward.
type Event =
  | append(u8)
  | rotate
  | collect
  | swap_archive
  | reopen
  | rename_file
  | swap_file
  | rotate_file
  | add_by_hand(u8)

// Empties an archive, and keeps a copy of each sealed file under its number.
fn collect(session: Session, archive: Str, edit copies: Map<Int, List<u8>>) {
  for listed in session.list(archive) {
    file = session.open("{archive}/{listed.name}")
    number = listed.name.cut('.').1?.to_int() else panic("an archived file has no number")
    if file.is_sealed() { expect copies.put(number, session.read(file)) is none }
    session.remove(file.path)
  }
}

test "a record is archived under its number, whatever happens between its feed's openings" (
  events: List<Event>,
) {
  with groupfs.Volume = groupfs.format() {
    var session = Session.new(), live = "/fx", other = "/eq"
    for directory in ["/archive", "/next"] { session.make_directory(directory) }
    var feed = session.open_feed(live, "/archive", 6)
    var accepted = List<(Position, Text)>(), copies = Map<Int, List<u8>>()
    for turn, event in events {
      match event {
        :append(padding) => {
          text = "{turn}".pad_end(padding % 8)
          at = session.append_to_feed(feed, text) catch :exists { continue }
          accepted.push((at, text))
        }
        :rotate => _ = session.rotate_feed(feed) catch :exists { continue }
        :collect => collect(session, "/archive", edit copies)
        :swap_archive => session.swap("/archive", "/next")
        else => {
          feed.close()
          session.open_or_create(other).close()
          match event {
            :rename_file => session.rename(live, other)
            :swap_file => session.swap(live, other)
            :rotate_file => {
              session.remove(other)
              session.rotate(live, other).close()
            }
            :add_by_hand(n) => session.open_or_create("/archive{live}.00000{n % 10}").close()
            else => {}
          }

          if event is :rename_file | :swap_file | :rotate_file { swap(edit live, edit other) }
          feed = session.open_feed(live, "/archive", 6) catch :exists {
            collect(session, "/archive", edit copies)
            session.open_feed(live, "/archive", 6)
          }
        }
      }
    }

    for archive in ["/archive", "/next"] { collect(session, archive, edit copies) }
    session.rotate_feed(feed)
    collect(session, "/archive", edit copies)
    for (at, text) in accepted {
      expect copies.get(at.number)?.slice(at.offset, at.offset + text.size) == text.bytes
    }
  }
}

// Appends a few records, and returns those that were accepted. Thread 0 also rotates on demand, and
// thread 1 is canceled as it waits.
fn write(feed: Feed, thread: Int) -> List<(Position, Text)> {
  var session = Session.new(), accepted = List<(Position, Text)>()
  for count in 0..3 {
    text = "{thread}{count}"
    tasks.limit_waits(if thread == 1 { 1ms * Sim.below(4) } else { forever }, () => {
      accepted.push((session.append_to_feed(feed, text), text))
      if thread == 0 and count == 1 { session.rotate_feed(feed) }
    }) catch :canceled | :not_found {}
  }

  accepted
}

// Looks at the archive and the live file, as the writers go on.
fn watch() {
  var session = Session.new()
  for _ in 0..3 {
    for listed in session.list("/archive") catch :not_found { continue } {
      file = session.open("/archive/{listed.name}") catch :not_found { continue }
      expect file.is_sealed()
    }

    expect session.append(session.open("/live/fx"), "!") fails :in_use | :sealed
    expect session.remove("/live/fx") fails :in_use
    _ = tasks.sleep(1ms * Sim.below(3))
  }
}

test "threads that share a feed each find their records where it said, and no others" {
  with groupfs.Volume = groupfs.format(Device { ..device, latency: each(0s, 1ms) }) {
    var session = Session.new()
    for directory in ["/live", "/archive"] { session.make_directory(directory) }
    feed = session.open_feed("/live/fx", "/archive", 4)
    accepted = simulate(only: [], () => cores.map([0, 1, 2, 3, 4], thread => {
      if thread < 3 { return write(feed, thread) }
      if thread == 3 { watch() } else { move_and_back("/archive", "/live/archive") }
      []
    })).flatten()

    session.rotate_feed(feed)
    names = List.filled_by(session.list("/archive").size, n => "/archive/fx.{(n + 1).zero_pad(6)}")
    files = names.map(name => session.read(session.open(name)))
    expect files.all(bytes => 0 < bytes.size <= 4)
    expect files.sum(bytes => bytes.size) == 2 * accepted.size
    for (at, text) in accepted { expect files[at.number - 1][at.offset..].starts_with(text) }

    feed.close()
    expect is_all_accounted_for()
  }
}

fn move_and_back(from: Str, to: Str) {
  session = Session.new()
  session.rename(from, to)
  session.rename(to, from)
}

test "a feed refuses no record and skips no number while its archive is swapped" {
  with groupfs.Volume = groupfs.format(Device { ..device, latency: each(0s, 1ms) }) {
    var session = Session.new()
    for directory in ["/live", "/archive", "/next"] { session.make_directory(directory) }
    feed = session.open_feed("/live/fx", "/archive", 2)
    numbers = simulate(only: [], () => cores.map([0, 1, 2], thread => {
      var own = Session.new()
      if thread < 2 {
        return List.filled_by(3, n => own.append_to_feed(feed, "{thread}{n}").number)
      }

      for _ in 0..3 {
        own.swap("/archive", "/next")
        _ = tasks.sleep(1ms * Sim.below(4))
      }

      []
    }))

    expect session.rotate_feed(feed) == 6
    expect session.list("/archive").size + session.list("/next").size == 6
    for thread, own in numbers {
      for n, number in own {
        name = "fx.{number.zero_pad(6)}"
        file = session.open("/archive/{name}") catch :not_found { session.open("/next/{name}") }
        expect file.is_sealed() and session.read(file) == "{thread}{n}".bytes
      }
    }
  }
}

test "feeds that archive into each other's directories finish, while those are moved" {
  with groupfs.Volume = groupfs.format(Device { ..device, latency: each(0s, 1ms) }) {
    var session = Session.new()
    for directory in ["/a", "/b"] { session.make_directory(directory) }
    for _ in 0..each(0, 16) { _ = model.snapshot() }
    feeds = [session.open_feed("/a/x", "/b", 2), session.open_feed("/b/y", "/a", 2)]
    accepted = simulate(only: [], () => cores.map([0, 1, 2, 3, 4], thread => {
      if thread < 4 { return write(feeds[thread % 2], thread).size }
      move_and_back("/a", "/b/a")
      0
    }))

    expect groupfs.usage().free_blocks.sum() == 15 - accepted.sum() and is_all_accounted_for()
  }
}

test "threads that take turns to open a feed never use a number twice" {
  with groupfs.Volume = groupfs.format(device) {
    numbers = simulate(only: [], () => cores.map([0, 1, 2], _ => {
      var session = Session.new()
      feed = session.open_feed("/fx", "/", 1) catch :in_use { return none }
      session.append_to_feed(feed, "x")
      session.rotate_feed(feed)
    })).filter_map(number => number)

    expect numbers.sorted() == List.filled_by(max(numbers.size, 1), n => n + 1)
  }
}

// Each is a live file's directory and name, an archive, and some extra slashes.
test "whichever feeds are opened together, each one that opens can go on rotating" (
  drawn: List<(Name, Name, Name, u8)>,
) {
  with groupfs.Volume = groupfs.format() {
    var session = Session.new()
    for directory in ["/a", "/b"] { session.make_directory(directory) }
    feeds = drawn.filter_map(((directory, name, archive, extra)) => {
      slashes = "/".repeat(extra % 3)
      some(
        session.open_feed("/{directory}/{name}{slashes}", "{slashes}/{archive}{slashes}", 1)
      ) catch :in_use {
        none
      }
    })

    expect feeds.is_empty() == drawn.is_empty()
    for number in 1..=3 {
      for feed in feeds { expect session.append_to_feed(feed, "x").number == number }
    }
  }
}

test "of eight threads that open feeds with one name and archive, exactly one gets it" {
  with groupfs.Volume = groupfs.format() {
    var session = Session.new()
    session.make_directory("/archive")
    for thread in 0..8 { session.make_directory("/{thread}") }
    have_opened = simulate(only: [], () => cores.map(List.filled_by(8, n => n), thread => {
      var own = Session.new()
      _feed = own.open_feed("/{thread}/fx", "/archive", 4) catch :in_use { return false }
      _ = tasks.sleep(1h)
      true
    }))

    expect have_opened.count(has_opened => has_opened) == 1 and groupfs.usage().files == 1
  }
}

test "an opening that fails refuses no append, and one that succeeds has seen them all" {
  with groupfs.Volume = groupfs.format(Device { ..device, latency: each(0s, 1ms) }) {
    var session = Session.new()
    session.open_feed("/fx", "/", 8).close()
    session.create("/fx.000005").close()
    file = session.open("/fx")
    simulate(only: [], () => cores.each(3, thread => {
      var own = Session.new()
      _ = tasks.sleep(1ms * Sim.below(3))
      if thread < 2 {
        _ = own.append(file, "x") catch :in_use { return }
        return
      }

      feed = tasks.limit_waits(1ms * Sim.below(6), () => own.open_feed("/fx", "/", 8)) catch :exists
          | :canceled {
        _ = tasks.sleep(1h)
        expect file.size() == 2
        expect own.open_feed("/fx", "/", 8) fails :exists
        return
      }

      // Only an empty file may leave its number, so both appends come too late.
      _ = tasks.sleep(1h)
      expect own.append_to_feed(feed, "y") == Position { number: 6, offset: 0 }
    }))
  }
}
