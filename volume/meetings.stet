// Estimating the time that threads lose at latches, where most waits are too short to time.
//
// Time is cut into *ticks*. A thread whose step lasts past a tick *signs in* at the stripe. If
// another has already signed in for that tick, they were both there at once, and this one came out
// later, so it's charged with the tick. That adds up to about the time lost, however short each
// wait is. A thread's own steps don't overlap, so a slow or a lone thread is never charged.
//
// Threads that keep meeting lose as much again in fetching the stripe from each other's caches. So
// one that has a row for a meeting is also charged for a step that comes close behind another's.
//
// Reading the clock costs more than most steps, and lets others in between them. So steps are only
// timed during a short *window* of each *round*, which is the same for all threads, and what they
// lose there stands for the whole round.

part of groupfs

const tick_micros = 16
const window_ticks = 8

// It's a prime, so that the windows drift through work that comes at round intervals.
const windows_per_round = 61

// A step is close behind another that signed in fewer than this many ticks before it.
const close_behind = 2

// The most calls that a session makes between two looks at the clock.
const max_stride = 256

// A step that only reads, and copies more than this, spends most of its time on the copy.
const short_copy = 512

// A read's extent or a listing's name takes about as long to copy as this many bytes.
const bytes_per_item = 64

// The weight of a step that also stands for the cleanup that will undo it, since a cleanup has no
// session to charge. Any other step has a weight of 1.
const with_cleanup = 2

// Times the steps of one call, if that began in a window.
type Timer { is_on: Bool, current: Span? = none, spans: List<Span> = [] }

// An append is too quick to look at the clock for a window, so a session only does that about once
// in a tick. `next` is the number of the call that will, `stride` is how many calls it leaves
// between looks, and `tick` is what the last one saw.
type Looks { next: Size = 0, stride: Size = 1, tick: Int = 0 }

// Some steps at one stripe, with the last ticks before they began and ended. If they were copying,
// others like them didn't hold them up.
data Span { stripe: Size, start: Int, end: Int, weight: Size = 1, is_copying: Bool = false }

// The last ticks that were signed in for at a stripe. `session` signed in last, and
// `last_of_another` is from before it did.
data Visitors {
  last: Int = 0,
  last_not_copying: Int = 0,
  session: Size? = none,
  last_of_another: Int = 0,
}

fn tick_now() -> Int { Clock.monotonic_micros() / tick_micros }

// How far a tick is from the start of its round.
fn ticks_into_round(tick: Int) -> Int { tick % (window_ticks * windows_per_round) }

fn is_in_window(tick: Int) -> Bool { ticks_into_round(tick) < window_ticks }

// Starts a timer by a look at the clock. It's for a call that can't change its session.
inline fn Timer.start() -> Timer { Timer { is_on: is_in_window(tick_now()) } }

// The same, for a call that's counted in `calls`, and so only looks when its turn has come.
inline fn Session.start_timer(edit self) -> Timer {
  Timer { is_on: @calls >= @looks.next and @look() }
}

// Returns whether a window is open, and sets when the session will look next.
fn Session.look(edit self) -> Bool {
  tick = tick_now()
  stride = if tick == @looks.tick {
    min(@looks.stride * 2, max_stride)
  } else {
    @looks.stride.ceil_div(2)
  }

  @looks = Looks { next: if is_in_window(tick) { 0 } else { @calls + stride }, stride, tick }
  is_in_window(tick)
}

// Says that the next steps are at a stripe. Neither this nor `leave` visits the volume, so they may
// come between a step and the cleanup that it needs.
inline fn Timer.enter(edit self, stripe: Size, weight: Size = 1) {
  if not @is_on { return }
  start = @end_span()
  @current = Span { stripe, start, end: start, weight }
}

inline fn Timer.leave(edit self) {
  if @current is not none { _ = @end_span() }
}

fn Timer.end_span(edit self) -> Int {
  end = tick_now()
  if @current.take() is some(span) and end > span.start { @spans.push(Span { ..span, end }) }
  end
}

// Ends the steps of a call that only read, and says about how many bytes they copied.
inline fn Timer.leave_with_copy(edit self, bytes: Size) {
  @leave()
  for edit span in @spans { span.is_copying = bytes > short_copy }
}

// Signs in for a call's steps, and records what they lost. `place_of` says what the call was doing
// in a stripe.
inline fn Session.sign_in(self, take timer: Timer, place_of: fn(Size) -> Place) {
  timer.leave()
  for span in timer.spans {
    sample = Volume.sign_in(span.stripe, span, @number) else continue

    // Walks in one lane meet at its share of the root.
    is_lane = span.stripe == @lane_stripe()
    place: Place = if is_lane { :directory("/") } else { place_of(span.stripe) }
    Volume.add_sample(@group_id(@group).stripe, @name, place, sample)
  }
}

// The same, where there's no session to charge. It's for the sake of the threads that were held up.
inline fn Timer.sign_in_unnamed(edit self) {
  @leave()
  for span in @spans { _ = Volume.sign_in(span.stripe, span, none) }
  @spans.clear()
}

fn Span.sample(self, lost_ticks: Int, is_meeting: Bool) -> report.Sample {
  tick = tick_micros * 1us
  weight = @weight * windows_per_round
  report.Sample { start: tick * @start, wait: tick * lost_ticks, weight, is_meeting }
}

// Returns what the span lost to other threads, if anything.
internal fn Stripe.sign_in(edit self, _stripe: Int, span: Span, session: Size?) -> report.Sample? {
  // It's a meeting just if an earlier sign-in was for a tick after this span began, unless both
  // were copying. The charge is never for longer than the span.
  claim @visitors.last == max(old @visitors.last, span.end)
  claim (result?.is_meeting == true)
    == (span.start
      < if span.is_copying { old @visitors.last_not_copying } else { old @visitors.last })
  claim if result is some(sample) and 0 <= span.start < span.end < 1 << 50 {
    0 < sample.wait.micros() <= (span.end - span.start) * tick_micros
  }

  seen = @visitors
  others = if span.is_copying { seen.last_not_copying } else { seen.last }
  stranger = if session == seen.session { seen.last_of_another } else { seen.last }
  @visitors = Visitors {
    last: max(seen.last, span.end),
    last_not_copying: if span.is_copying {
      seen.last_not_copying
    } else {
      max(seen.last_not_copying, span.end)
    },
    session,
    last_of_another: stranger,
  }

  if others <= span.start {
    is_close_behind = not span.is_copying and span.start - stranger < close_behind
    return if is_close_behind { span.sample(1, is_meeting: false) } else { none }
  }

  // The others stop signing in when the window ends. If they were still there, they stayed.
  has_stayed = others >= span.start - ticks_into_round(span.start) + window_ticks * 3 / 4
  span.sample(
    (if has_stayed { span.end } else { min(others, span.end) }) - span.start,
    is_meeting: true,
  )
}

internal fn Stripe.add_sample(
  edit self,
  _stripe: Int,
  thread: Str,
  place: Place,
  sample: report.Sample,
) {
  claim every key: report.RowKey { @waits.count(key) == (old @waits).count(key) }

  @waits.add_sample(thread, place, sample)
}
