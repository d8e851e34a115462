// Threads that take random steps at once, in many different orders. A simulation fails by itself if
// a thread waits forever.

import concurrency_check { Timing }
import cores
import groupfs { Device, Session }
import random
import sim
import tasks
import ./model { Model, Name, Names, Step, device, first_steps, is_all_accounted_for, run }

with groupfs.Volume = groupfs.format(Device { ..device, latency: 1ms })

// Builds the starting tree, and returns its model. If `is_known`, so many sessions have walked the
// tree that later ones take the quick way.
pub fn set_up(is_known: Bool) -> Model {
  var session = Session.new(), plain = Model {}
  for step in first_steps { expect run(edit session, step) == plain.run(step) }
  for _ in 0..16 * Int(is_known) { expect model.snapshot() == plain }
  plain
}

pub fn random_path(edit rng: random.Rng, max_depth: Int) -> Names {
  List.filled_by(1 + rng.below(max_depth), _ => Name.all[rng.below(2)])
}

// Returns a step that works on names alone. Most of them are renames or swaps.
pub fn random_step(edit rng: random.Rng, max_depth: Int) -> Step {
  at = random_path(edit rng, max_depth)
  match rng.below(15) {
    0 => :make_directory(at)
    1 => :create(at)
    2 => :open_or_create(at)
    3 => :remove(at)
    4 => :list(at[..at.size - 1])
    5 => :rotate(at, random_path(edit rng, max_depth))
    6 => :rename(at, random_path(edit rng, max_depth), :refuse)
    7..=9 => :swap(at, random_path(edit rng, max_depth))
    else => :rename(at, random_path(edit rng, max_depth), :replace)
  }
}

// Returns the steps of four threads, with appends among them.
fn busy_scripts(seed: u64) -> List<List<Step>> {
  var rng = random.new(seed)
  List.filled_by(4, _ => List.filled_by(6, _ => match rng.below(4) {
    0 => Step.append(random_path(edit rng, 3), u8(rng.below(27)))
    else => random_step(edit rng, 4)
  }))
}

fn run_all(script: [Step]) {
  var session = Session.new()
  for step in script { _ = run(edit session, step) }
}

test "whatever threads do at once, they finish, and no subtree or block is lost" (seed: u64) {
  _ = set_up(is_known: seed % 2 == 0)
  scripts = busy_scripts(seed)
  simulate(only: [], () => cores.each(4, thread => run_all(scripts[thread])))
  expect is_all_accounted_for()
}

test "the same holds with no latency, where appends borrow blocks" (seed: u64) {
  with groupfs.Volume = groupfs.format(device) {
    _ = set_up(is_known: true)
    scripts = busy_scripts(seed)
    simulate(only: [], () => cores.each(4, thread => run_all(scripts[thread])))
    expect is_all_accounted_for()
  }
}

test "threads that are canceled at any point leave nothing locked or lost" (seed: u64) {
  _ = set_up(is_known: seed % 2 == 0)
  scripts = busy_scripts(seed)
  simulate(only: [], () => cores.each(4, thread => {
    tasks.limit_waits(1ms * Sim.below(4), () => run_all(scripts[thread]))
  }))

  _ = groupfs.take_wait_report()
  run_all(scripts.flatten())
  expect is_all_accounted_for() and groupfs.take_wait_report().rows == []
}

// With deeper paths, a call may finish inside a directory that has been moved (see NOTES.md).
test "on paths of up to two names, calls act as if they ran one at a time" (seed: u64) {
  start = set_up(is_known: seed % 2 == 0)
  var rng = random.new(seed)
  scripts = List.filled_by(3, _ => List.filled_by(3, _ => random_step(edit rng, 2)))
  calls = simulate(only: [], () => cores.map(scripts, script => {
    script.map(step => concurrency_check.call(step, Timing {}, next => {
      var session = Session.new()
      run(edit session, next)
    }))
  }))

  history = concurrency_check.merge(calls)
  expect history.all(call => call.result is not none)
  violation = concurrency_check.find_violation(start, history, (edit plain, call) => {
    call.result == plain.run(call.request)
  })

  expect violation is none
}
