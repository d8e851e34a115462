import sim

with Volume = format(tiny)

const one_tick = tick_micros * 1us
const round_ticks = window_ticks * windows_per_round

// A step takes no simulated time, so these tests say how long it took.
fn step(start: Int, end: Int) -> Span { Span { stripe: root_stripe, start, end } }

fn Session.report_step(self, span: Span) {
  @sign_in(Timer { is_on: true, spans: [span] }, _ => :directory("/live"))
}

// Gives each step to a thread of its own. Returns who was charged, and for how many ticks.
fn charges(steps: [Span]) -> List<(Text, Int)> {
  for thread, span in steps { Session.new("{thread}").report_step(span) }
  take_wait_report().rows.map(row => (copy row.thread, row.longest / one_tick))
}

test "of two threads that are at a stripe at once, the one that comes out later is charged" {
  expect charges([step(0, 3), step(1, 5)]) == [("1", 2)]
}

test "threads that take turns, or are at different stripes, met nobody" {
  expect charges([step(0, 3), each(step(3, 200), Span { ..step(1, 200), stripe: 1 })]) == []
}

test "a wait counts past the window's end only if the others were still there then" {
  (left_at, charged) = each((3, 2), (7, 199))
  expect charges([step(left_at - 1, left_at), step(1, 200)]) == [("1", charged)]
}

test "threads that both spend their steps copying don't wait for each other" {
  (first, second) = (each(false, true), each(false, true))
  steps = [Span { ..step(0, 3), is_copying: first }, Span { ..step(1, 5), is_copying: second }]
  expect charges(steps).is_empty() == (first and second)
}

test "a step close behind another thread's only counts once the thread has met somebody" {
  (ann, bo) = (Session.new("ann"), Session.new("bo"))
  has_met = each(false, true)
  ann.report_step(step(0, 1))
  bo.report_step(if has_met { step(0, 1) } else { step(1, 2) })
  ann.report_step(step(2, 3))
  for start in 3..7 { bo.report_step(step(start, start + 1)) }
  expect take_wait_report().rows.map(row => "{row.thread} {row.count}").join(", ")
    == if has_met { "bo 3" } else { "" }
}

test "only a thread that was there with another has a row, and none is longer than its run" (
  drawn: List<(u8, u8, u8)>,
) {
  // Each step comes some ticks after its thread's last. They sign in as they end.
  sessions = List.filled_by(3, thread => Session.new("{thread}"))
  var ends = [0; 3], steps = List<(Size, Span)>()
  for (who, pause, length) in drawn {
    start = ends[who % 3] + pause % 8
    ends[who % 3] = start + 1 + length % 8
    steps.push((who % 3, step(start, ends[who % 3])))
  }

  steps.sort_by(((_, span)) => span.end)
  for (thread, span) in steps { sessions[thread].report_step(span) }
  rows = take_wait_report().rows
  var overlaps = Set<(Size, Size)>()
  for (thread, mine) in steps {
    for (other, theirs) in steps {
      if other != thread and mine.start < theirs.end <= mine.end { overlaps.add((thread, other)) }
    }
  }

  expect rows.is_empty() == overlaps.is_empty()
  for row in rows {
    thread = row.thread.to_int() else panic("it was named by its number")
    expect overlaps.any(((later, _)) => later == thread)
    expect row.is_estimate and row.longest <= row.total <= one_tick * ends[thread]
  }
}

test "the table tells an estimate, which stands for whole rounds, from waits that were counted" {
  sim.set_max_delay(0ms)
  var ann = Session.new("ann")
  bo = Session.new("bo")
  ann.make_directory("/live")
  _busy = ann.walk(["live"], 1, :exclusive)
  expect tasks.limit_waits(5ms, () => bo.list("/live")) fails :canceled
  for start in 0..100 * round_ticks by round_ticks {
    ann.report_step(step(start, start + 3))
    bo.report_step(step(start + 1, start + 5))
  }

  report = take_wait_report()
  expect report.rows.map(row => row.is_estimate) == [true, false]
  expect "{report}" == """
    thread  waited for       times          total        longest
    bo      directory /live   100+  about 195.2ms  about 0.032ms
    bo      directory /live      1            5ms            5ms
    """

  expect "{take_wait_report()}" == "No thread waited."
}

// If it `is_racing`, each look finds it a tick later, and always in a window.
shared type TickClock { tick: Int = 0, is_racing: Bool = false, looks: Int = 0 }

TickClock is Clock {
  fn now(self) -> Moment { Moment.from_ms(0) }

  fn monotonic(self) -> MonotonicTime { MonotonicTime.distant_past() + one_tick * @tick }

  fn monotonic_micros(edit self) -> Int {
    @looks += 1
    if @is_racing {
      @tick = @looks / window_ticks * round_ticks + @looks % window_ticks
    }

    @tick * tick_micros
  }
}

// Where a call is said to have lost time, if others are at every stripe all along.
fn places_charged(call: fn() fails Problem) -> List<Text> {
  for stripe in 0..tiny.stripe_count() {
    _ = Volume.sign_in(stripe, Span { stripe, start: 0, end: 1 << 30 }, none)
  }

  _ = take_wait_report()
  call()
  take_wait_report().rows.map(row => "{row.place}").sorted()
}

test "each call is charged at the places that it goes to"
    with Clock = TickClock { is_racing: true } {
  var session = build(["/a/", "/z/", "/a/f"])
  _ = session.tree()
  file = session.open("/a/f")
  (root, a, z) = ("directory /", "directory /a", "directory /z")
  expect places_charged(() => session.create("/a/g").close()) == [root, a]
  expect places_charged(() => session.open("/a/g").close()) == [root, a, "file /a/g"]
  expect places_charged(() => session.rename("/a/g", "/a/h")) == [root, a]
  expect places_charged(() => session.rename("/a/h", "/z/h")) == [root, a, z]
  expect places_charged(() => session.rotate("/z/h", "/a/h").close()) == [root, a, z]
  expect places_charged(() => session.remove("/z/h")) == [root, z]
  expect places_charged(() => _ = session.list("/z")) == [root, z]
  expect places_charged(() => session.make_directory("/z/d")) == [root, z]
  expect places_charged(() => _ = session.append(file, "a")) == ["file /a/f", "group 0"]
  expect places_charged(() => _ = session.append(file, "b")) == ["file /a/f"]
  expect places_charged(() => _ = session.read(file)) == ["file /a/f"]
}

// The calls that a thread could keep making about a live file, without changing it.
type Poll =
  | size
  | is_sealed
  | read
  | open
  | open_or_create
  | append
  | remove
  | rename
  | replace
  | rotate
  | swap
  | open_feed
  | append_to_feed
  | rotate_feed
  | usage

fn Session.poll(edit self, poll: Poll, path: Str, file: File, feed: Feed) {
  match poll {
    :size => _ = file.size()
    :is_sealed => _ = file.is_sealed()
    :read => _ = @read(file)
    :open => @open(path).close()
    :open_or_create => @open_or_create(path).close()
    :append => @append(file, "")
    :remove => @remove(path)
    :rename => @rename(path, "/new")
    :replace => @rename("/other", path)
    :rotate => @rotate(path, "/new").close()
    :swap => @swap(path, "/other")
    :open_feed => @open_feed(path, "/", 1).close()
    :append_to_feed => @append_to_feed(feed, "")
    :rotate_feed => @rotate_feed(feed)
    :usage => _ = usage()
  }
}

// A thread that's held up at a stripe only gets a row if the one in its way signs in there.
test "a call that can be repeated signs in wherever it looks at a file or a feed"
    with Clock = TickClock { is_racing: true } {
  var session = build(["/live/", "/archive/", "/other"])
  feed = session.open_feed("/live/fx", "/archive", 10)
  file = session.open("/live/fx")
  session.append_to_feed(feed, "")
  stripes: List<Size> = [file.id.stripe, feed.node.id.stripe]
  count = stripes.map(stripe => (steps_at(stripe), Volume.sign_in(stripe).calls.size))
  path = each("/live/fx", "/live/fx/")  // The slash makes it take the ordinary way.
  _ = session.poll(each(Poll.all), path, file, feed) catch :in_use {}
  for at, stripe in stripes {
    (steps, sign_ins) = count[at]
    expect steps_at(stripe) == steps or Volume.sign_in(stripe).calls.size > sign_ins
  }
}

test "appends look at the clock about once in a tick, and find the window as it opens"
    with Clock = TickClock {} {
  with Volume = format() {
    var session = Session.new()
    file = session.create("/fx")
    per_tick = each(1, 10, 100)
    for tick in round_ticks - 50..round_ticks + 3 {
      if tick == round_ticks { expect Clock.looks <= 200 }
      Clock.tick = tick
      for _ in 0..per_tick { session.append(file, "x") }
    }

    expect session.looks.next <= session.calls
  }
}
