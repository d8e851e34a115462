// Feeds against the plain model, and among other threads.

import groupfs { Device, Feed, Position, Problem, Session }
import random
import ./model { Model, Names, Outcome, Step, device, is_all_accounted_for, key, path, record }
import ./races { random_path, random_step, set_up }

// There are two feeds, and a step on one that isn't open does nothing. `collect` takes the first
// file out of a feed's archive, and moves it to a path or else removes it.
type FeedStep =
  | plain(Step)
  | open(Int, Names, Names, Size)
  | close(Int)
  | append(Int, u8)
  | rotate(Int)
  | collect(Int, Names?)

fn random_feed_step(edit rng: random.Rng) -> FeedStep {
  feed = rng.below(2)
  match rng.below(24) {
    0..=3 => :plain(random_step(edit rng, 2))
    4..=5 => :plain(:append(random_path(edit rng, 2), u8(rng.below(3))))
    6..=10 => :open(feed, random_path(edit rng, 2), random_path(edit rng, 3)[1..], 1 + rng.below(6))
    11 => :close(feed)
    12 => :rotate(feed)
    13..=14 => :collect(feed, if rng.below(2) == 0 { none } else { random_path(edit rng, 2) })
    else => :append(feed, u8(rng.below(8)))
  }
}

fn run(edit session: Session, edit feeds: List<Feed?>, step: FeedStep) -> Outcome {
  var answer = ""
  match step {
    :plain(plain) => return model.run(edit session, plain)
    :open(n, live, archive, limit) => if feeds[n] is none {
      feeds[n] = session.open_feed(path(live), path(archive), limit)
    }
    :close(n) => feeds[n] = none
    :append(n, seed) => if feeds[n] is some(feed) {
      Position { number, offset } = session.append_to_feed(feed, record(seed))
      answer = "{number} {offset}"
    }
    :rotate(n) => if feeds[n] is some(feed) { answer = "{session.rotate_feed(feed) else 0}" }
    :collect(n, to) => if feeds[n] is some(feed)
        and session.list(feed.archive).first_where(listed => listed.name.size > 1) is some(first) {
      from = "{feed.archive}/{first.name}"
      if to is some(at) { session.rename(from, path(at)) } else { session.remove(from) }
    }
  } catch problem {
    return :failed(problem)
  }

  :ok(answer)
}

data PlainFeed { live: List<Text>, archive: List<Text>, limit: Size, number: Int }
data Plain { tree: Model, feeds: Map<Int, PlainFeed> = Map() }

// A step that fails changes nothing.
fn Plain.run(edit self, step: FeedStep) -> Outcome {
  if step is :plain(plain) { return @tree.run(plain) }
  var changed = copy self
  answer = changed.answer(step) catch problem { return :failed(problem) }
  self = changed
  :ok(answer)
}

fn Plain.answer(edit self, step: FeedStep) -> Text fails Problem {
  match step {
    :plain(_) => {}
    :open(n, live, archive, limit) => if not @feeds.has(n) {
      @open(n, key(live), key(archive), limit)
    }
    :close(n) => if @feeds.swap_remove(n) is not none {
      at = @live_file(n)
      @tree.items[at] = :file(@tree.text(at), :plain)
    }
    :append(n, seed) => if @feeds.get(n)?.limit is some(limit) {
      (size, added) = (@tree.text(@live_file(n)).size, record(seed))
      if size > 0 and added != "" and size + added.size > limit { _ = @rotate(n) }
      offset = @tree.append(@live_file(n), added)
      return "{@feeds.get(n)?.number else 0} {offset}"
    }
    :rotate(n) => if @feeds.has(n) {
      return if @tree.text(@live_file(n)) == "" { "0" } else { "{@rotate(n)}" }
    }
    :collect(n, to) => if @feeds.get(n).map(feed => copy feed.archive) is some(archive)
        and @archived(archive).first() is some(name) {
      from = archive + [copy name]
      if to is some(at) { @tree.rename(from, key(at), :replace) } else { @tree.remove(from) }
    }
  }

  ""
}

fn Plain.open(edit self, n: Int, live: List<Text>, archive: List<Text>, limit: Size) fails Problem {
  archived = @archived(archive)
  @tree.open_or_create(live)
  @tree.check_plain(live)
  @tree.items[live] = :file(@tree.text(live), :live(n))
  numbers = archived.filter_map(name => name.strip_prefix("{live[live.size - 1]}.")?.to_int())
  @feeds[n] = PlainFeed { live, archive, limit, number: (numbers.max() else 0) + 1 }
}

fn Plain.rotate(edit self, n: Int) -> Int fails Problem {
  feed = copy (@feeds.get(n) else panic("the feed isn't open"))
  target = feed.archive + ["{feed.live[feed.live.size - 1]}.{feed.number.zero_pad(6)}"]
  @tree.check_parents(feed.live)
  @tree.check_parents(target)
  if @live_file(n) != feed.live { fail :not_found }
  if @tree.items.has(target) { fail :exists }
  @tree.items[target] = :file(@tree.text(feed.live), :sealed)
  @tree.items[feed.live] = :file("", :live(n))
  @feeds[n] = PlainFeed { ..feed, number: feed.number + 1 }
  feed.number
}

fn Plain.live_file(self, n: Int) -> List<Text> {
  for at, item in @tree.items {
    if item is :file(_, :live(feed)) and feed == n { return at }
  }

  panic("a feed lost its file")
}

// The names in a directory that feeds have made.
fn Plain.archived(self, archive: List<Text>) -> List<Text> fails Problem {
  @tree.listing(archive).words().filter(word => word.has('.')).map(word => copy word)
}

test "sessions that take turns with two feeds agree with the model" (seed: u64) {
  with groupfs.Volume = groupfs.format(Device { ..device, latency: 1ms * Int(seed % 2) }) {
    var plain = Plain { tree: set_up(is_known: false) }, rng = random.new(seed)
    var sessions = List.filled_by(3, _ => Session.new()), feeds: List<Feed?> = [none, none]
    steps = List.filled_by(150, _ => random_feed_step(edit rng))
    for step in steps + [FeedStep.close(0), FeedStep.close(1)] {
      expect run(edit sessions[rng.below(3)], edit feeds, step) == plain.run(step)
    }

    expect model.snapshot() == plain.tree and is_all_accounted_for()
  }
}
