import cores

with Volume = format(tiny)

test "a directory moves with all that it holds" {
  session = build(["/a/", "/a/b/", "/a/b/f", "/z/"])
  session.rename("/a/b", "/z/c")
  expect session.tree() == ["/a/", "/z/", "/z/c/", "/z/c/f"]
  session.rename("/z/c/f", "/a/g")
  session.rename("/a/g", "/a/h")
  session.rename("/a/h", "/a//h")
  expect session.tree() == ["/a/", "/a/h", "/z/", "/z/c/"] and session.text_of("/a/h") == "/a/b/f"
}

test "what a rename replaces is freed" {
  session = build(["/d/", "/d/f", "/e/", "/g"])
  session.rename("/g", "/d/f")
  session.rename("/d", "/e")
  expect session.tree() == ["/e/", "/e/f"] and session.text_of("/e/f") == "/g"
  expect is_everything_reachable() and usage().free_blocks.sum() == 11
}

test "a rename that is refused changes nothing" {
  session = build(["/a/", "/a/b/", "/a/f", "/e/", "/g"])
  before = session.tree()
  expect session.rename("/a", each("/a/new", "/a/b", "/a/b/new")) fails :into_itself
  expect session.rename("/a/b", "/a") fails :not_empty
  expect session.rename("/e", "/a") fails :not_empty
  expect session.rename("/g", "/e") fails :is_a_directory
  expect session.rename("/e", "/g") fails :not_a_directory
  expect session.rename("/g", "/a/f", :refuse) fails :exists
  expect session.rename("/x", each("/x", "/x/y", "/y")) fails :not_found
  expect session.rename("/x/y", "/g/y") fails :not_found
  expect session.rename("/", "/x") fails :is_root
  expect session.rename("/e", "/") fails :is_root
  expect session.tree() == before
}

// Runs each move on a thread of its own, in many different orders.
fn race(moves: [(Str, Str)]) -> List<Problem?> {
  simulate(only: [], () => cores.map(moves, ((from, to)) => {
    problem_of(() => Session.new().rename(from, to))
  }))
}

test "moves in opposite directions don't deadlock" {
  session = build(["/a/", "/a/f", "/b/", "/b/g"])
  expect race([("/a/f", "/b/f"), ("/b/g", "/a/g")]) == [none, none]
  expect session.tree() == ["/a/", "/a/g", "/b/", "/b/f"]
}

test "two directories can't be moved into each other" {
  _ = build(["/p/", "/p/a/", "/p/a/x/", "/q/", "/q/b/", "/q/b/y/"])
  outcomes = race([("/p/a", "/q/b/y/a"), ("/q/b", "/p/a/x/b")])
  expect outcomes == [none, :not_found] or outcomes == [:not_found, none]
  expect is_everything_reachable()
}

test "three directories can't be moved into a ring" {
  _ = build(["/p/", "/p/a/", "/p/a/x/", "/q/", "/q/b/", "/q/b/x/", "/r/", "/r/c/", "/r/c/x/"])
  outcomes = race([("/p/a", "/q/b/x/a"), ("/q/b", "/r/c/x/b"), ("/r/c", "/p/a/x/c")])
  expect outcomes.has(none) and outcomes.has(:not_found) and is_everything_reachable()
}

test "a directory isn't replaced while something is moved into it" {
  _ = build(["/p/", "/p/empty/", "/q/", "/q/d/", "/r/", "/r/f"])
  outcomes = race([("/q/d", "/p/empty"), ("/r/f", "/p/empty/f")])
  expect outcomes == [none, none] or outcomes == [:not_empty, none]
  expect is_everything_reachable() and Session.new().text_of("/p/empty/f") == "/r/f"
}

test "a move that is held up doesn't hold up moves elsewhere" {
  session = build(["/a/", "/a/f", "/b/", "/c/", "/c/g", "/d/"])
  _held_up = session.lock_move(["a", "f"], ["b", "f"], :replace)
  session.rename("/c/g", "/d/g")
}

test "a rotation moves the file aside, and starts an empty one" {
  var session = build(["/old/", "/fx"])
  before = session.open("/fx")
  after = session.rotate("/fx", "/old/fx")
  session.append(before, " late")
  session.append(after, "new")
  expect session.text_of("/old/fx") == "/fx late" and session.text_of("/fx") == "new"
}

test "a rotation never replaces anything" {
  var session = build(["/d/", "/fx", "/fx.1"])
  expect session.rotate("/fx", each("/fx", "/fx.1", "/d")) fails :exists
  expect session.rotate("/d", "/d.1") fails :is_a_directory
  expect session.rotate("/x", "/x.1") fails :not_found
  expect session.tree() == ["/d/", "/fx", "/fx.1"] and session.text_of("/fx.1") == "/fx.1"
}

test "a file that is being rotated can always be opened, and loses no record" {
  first = build(["/live/", "/live/f", "/old/"])
  simulate(only: [], () => cores.each(3, thread => {
    var session = Session.new()
    if thread == 2 {
      session.append(session.open("/live/f"), "!")
    } else {
      session.rotate("/live/f", "/old/{thread}").close()
    }
  }))

  all = ["/live/f", "/old/0", "/old/1"].map(path => first.text_of(path)).join("")
  expect all.count("!") == 1 and all.replace("!", "") == "/live/f"
}
