# groupfs

groupfs is a file system for programs in which many threads create, append to and rotate files at
once, as a trading desk's capture threads do. Its aim is that no thread waits behind unrelated work.
So the device is split into allocation groups, each with its own lock and its own record of free
space, and every directory and file has a lock of its own. When threads do wait, a report says
where. The device is simulated in memory, and nothing survives a restart.

To use the package, read the next four sections. To judge whether you can rely on it, read
[What's proved and what's tested](#whats-proved-and-whats-tested). To change it, read
[How it locks](#how-it-locks) and [Where things are](#where-things-are).

## Using it

Add it with `stet add DIR desk/groupfs`, where DIR is this folder, and put `may use tasks, Clock`
under its entry in package.stet. It needs nothing else, and doesn't have to be trusted.

A *volume* is one file system, and a *session* is one thread's way into it. Provide a volume around
your threads, and give each thread a session. In this program, four threads each write a record to a
file of their own, and then rotate that file into an archive:

```stet
import cores
import desk/groupfs { Device, Session }

fn main() {
  with groupfs.Volume = groupfs.format(Device { groups: 4, latency: 1ms }) {
    var setup = Session.new("setup")
    setup.make_directory("/live")
    setup.make_directory("/archive")

    cores.each(4, thread => {
      var session = Session.new("capture {thread}")
      file = session.create("/live/{thread}.log")
      session.append(file, "EURUSD 1.0842\n")
      session.rotate("/live/{thread}.log", "/archive/{thread}.log").close()
    })

    Console.print(setup.read(setup.open("/archive/2.log")).utf8_lossy())
    Console.print("{groupfs.take_wait_report()}")
  }
}
```

It prints the record, an empty line and the report. The report is usually "No thread waited.", but
it has a row for any thread that had to wait for a directory.

| Call | What it does |
|-|-|
| `format(device)` | Makes an empty volume. By default it has 16 groups of 4 MiB, and no latency. |
| `Session.new(name)` | Starts a session. The report calls its thread by that name. |
| `session.create(path)` | Creates a file and opens it, or fails with `exists`. |
| `session.open(path)`, `open_or_create(path)` | Opens a file. Dropping it closes it, and threads may share it. |
| `session.append(file, bytes)` | Adds all of the bytes or none, and returns their offset. |
| `session.read(file, at, most)`, `file.size()` | Reads, without taking a lock. `at` and `most` are optional. |
| `session.make_directory(path)`, `list(path)` | Makes or lists a directory. |
| `session.remove(path)` | Removes a file or an empty directory. |
| `session.rename(from, to)` | Moves a file or a directory, and replaces `to` unless you pass `:refuse`. |
| `session.swap(path, other)` | Makes each of two paths name what the other did, in one step. |
| `session.rotate(path, to)` | Moves a file aside and returns a new one at `path`, in one step. |
| `session.open_feed(path, archive, limit)` | Opens a feed, as below. Dropping it closes it, and threads may share it. |
| `session.append_to_feed(feed, record)` | Rotates if need be, adds the record, and returns its file's `number` and its `offset`. |
| `session.rotate_feed(feed)` | Rotates now, and returns the archived number, or none if the live file is empty. |
| `file.is_sealed()` | Says whether a feed has archived the file. |
| `usage()` | Counts directories, files and each group's free blocks. |
| `take_wait_report()` | Returns the waits since the last report, as rows that print as a table. |

Paths start with `/`, and have no `.` or `..`. A call that's refused fails with a `Problem`, and
changes no file or directory. A wait for a lock ends at the task's deadline or cancel.

To see what the groups are for, build the demo with `stet build demo/main.stet -o tmp/demo`, and run
`tmp/demo`. It runs four capture threads on one group and then on four. The times vary, and a few
waits of microseconds for a directory may show too:

    With 1 group: 12 files in 667 ms
    thread    waited for  times      total  longest
    futures   group 0       150    343.8ms  3.175ms
    fx        group 0       150  340.671ms  2.368ms
    equities  group 0       150  340.552ms  2.406ms
    bonds     group 0       149  339.973ms  2.422ms

    With 4 groups: 12 files in 325 ms
    No thread waited.

## Feeds

A *feed* rotates a file for you. Records go into its *live file*. When the next one would take that
past a limit, the feed moves it into an archive under a number, and starts a new one. It also
*seals* the archived file, so that its bytes never change again. An archiver can therefore copy out
and remove any file that it finds, and miss no record:

```stet
import cores
import desk/groupfs { Session }

fn main() {
  with groupfs.Volume = groupfs.format() {
    var archiver = Session.new("archiver")
    archiver.make_directory("/live")
    archiver.make_directory("/archive")
    feed = archiver.open_feed("/live/fx", "/archive", limit: 1400)

    cores.each(4, thread => {
      var session = Session.new("capture {thread}")
      for _ in 0..60 { session.append_to_feed(feed, "EURUSD 1.0842\n") }
    })

    archiver.rotate_feed(feed)
    for listed in archiver.list("/archive") {
      file = archiver.open("/archive/{listed.name}")
      Console.print("{listed.name}: {archiver.read(file).size} bytes, sealed: {file.is_sealed()}")
      archiver.remove(file.path)
    }
  }
}
```

It prints:

```text
fx.000001: 1400 bytes, sealed: true
fx.000002: 1400 bytes, sealed: true
fx.000003: 560 bytes, sealed: true
```

- **Opening** keeps the file that's there, or creates one. The archive has to exist, and the limit
  has to be at least 1. A file that was never live starts just above the highest number that the
  archive has for the name.
- **A name and an archive** belong to one open feed. Opening another with the same last name and
  the same archive path, ignoring extra slashes, fails with `in_use` and creates nothing. The
  problems of its paths and its file come first. Closing the feed frees the name, as does a stop.
- **A live file keeps its number** when its feed closes, even if it's empty, and through renames,
  swaps and ordinary rotations. A feed that's opened on it goes on from there. If the archive has
  that number or a higher one for the name, opening fails with `exists`, after any other problem,
  but an empty file starts just above the highest.
- **The number goes with the file,** so a new live file knows only what the archive has. If you
  remove or move the live file after the archive was emptied or swapped, numbers are used again.
- **An append** rotates first if the live file isn't empty and the record would take it past the
  limit. So an oversized record gets a file to itself, and an empty one never rotates.
- **A rotation** looks up both paths afresh. It fails with `not_found` if the live path no longer
  names the feed's file, and with `exists` if the new name is taken. A call that fails rotates
  nothing and uses no number, and the feed works again once the cause is gone.
- **A sealed file** can be read, moved and removed. Appending to it, or opening a feed on it, fails
  with `sealed`.
- **The live file** can be opened and read by anyone. Other calls that would append to, move, swap,
  replace or remove it, or open a feed on it, fail with `in_use` until the feed is closed. Renaming
  it onto its own name does nothing and succeeds.

Waits for a feed show in the report as waits for the file at its live path.

## Swapping two names

`session.swap("/archive", "/next")` sets an archive aside while its feeds keep running, since no
thread finds either name missing. Their numbers go on from where they were.

- **Both names have to exist,** and each may be a file or a directory with anything in it. Handles
  and seals follow their files. A swap takes no blocks or device time, and frees nothing.
- **Its problems** come in a rename's order, with the first path as the source. After those of the
  paths come `not_found` for a missing name, and then `in_use` for a feed's live file.
- **A directory can't be swapped with something inside it,** which would make a loop. That fails
  with `into_itself`, in either order, if there's no other problem.
- **Swapping a name with itself** does nothing and succeeds, even for a live file.

## Limits

- A reader can get `not_found` in a tree that's cleared straight after being swapped aside. A call
  that had already passed into the old tree goes on inside it, and may find its file gone.
- Two feeds with one name can meet each other's files if their archives are swapped. Say that the
  feeds on /live/fx and /other/fx archive into /archive and /next. After those two are swapped, a
  rotation that needs a number which the other feed has used fails with `exists`. It loses nothing,
  and works again once that file is out of the way.

## What's proved and what's tested

The compiler proves what one call does, whatever other threads do in the meantime. What many threads
add up to is only tested, by simulations that try many orders of them, and by scripts that use real
threads. This is the short answer for each rule in SPEC.md.

1. **Locks are taken in an order that can't deadlock.** It's proved that appends and calls on paths
   wait for their locks in one order, and that this order has no circles. That threads therefore
   never deadlock is only tested, as is the order of a feed's locks as a whole.
2. **Renames never make a loop or detach a subtree.** It's proved that a rename or a swap only moves
   a directory if neither path is inside the other, and that it holds the way to both until it's
   done. That this is enough when many run at once is only tested.
3. **Exactly one of the threads that create a name succeeds.** It's proved that a create only adds a
   name that it found free, in the same step or under a lock that it still holds, and that it
   succeeds if it finds it free. That there's one winner among any mix of calls is only tested.
4. **Each group has its own lock and its own record of free space.** It's proved that a record gives
   out only free blocks and counts them exactly, and that no step loses a block or gives one a
   second owner. That no space is lost over a whole run is only tested.
5. **Each thread is steered toward an uncontended group.** It's proved that an append which looks
   for a group with room tries them all before it waits. Which group it gets is only tested.
6. **Path walks hand locks from parent to child.** It's proved that a walk from the root still holds
   each parent when it asks for the child, and has let go of all that's above. The shortcut that a
   session takes along a path that it knows is only tested to lead to the right directory.
7. **Appends to separate files proceed in parallel.** It's proved that an append through a handle
   locks no directory, and only one file. That appends really overlap, at full speed, is only
   tested.
8. **A report shows where threads waited.** It's proved that appends and calls on paths record each
   wait for a lock once, and that the report counts each record once. The places and the times in
   it, and its estimates of shorter waits, are only tested.

[The last section](#proofs-and-tests-in-detail) has the details, including those for feeds.

## How it locks

The volume's state is spread over *stripes*. Each has a *latch*, which the runtime holds for the
length of one short *step*, and a call is made of such steps. Directories, files and groups also
have *locks*, which a thread can hold from one step to the next, and may have to wait in line for.
Most calls try a *quick way* first, and fall back on the *ordinary way*, which walks from the root.

- **A walk** locks each directory shared, and lets it go once it has the child. Only a directory
  that changes is locked exclusively.
- **A lane** is one of 16 that sessions are dealt into. It has its own lock, a *share*, on each
  directory that it has walked through, so later walks hand those locks down and never meet another
  lane's. Moving or removing a directory first takes each share that leads to it.
- **A rename** walks to where its two paths fork, and then locks the way down to both ends, smaller
  name first. So directories are always locked in the order of their paths, and there's no lock for
  renames as a whole. order.stet has the argument. A swap locks in the same way.
- **The quick way** is taken by a listing or a call on a file, if its lane knows the path. It
  changes a directory in one step if the lock is free, and a move takes its two in the same order.
  If a lock is busy, it lets go of everything, waits and tries again, and in the end takes the
  ordinary way. A swap always takes the ordinary way.
- **An append** takes no directory's lock, and is one step if its file's lock is free and it needs
  no blocks. Otherwise it locks its file and tries its session's group, and moves on to another if
  that's busy or too full. If no one group has room, or the one that it waited for has filled up, it
  gathers blocks from the idle groups. If those are short too, it waits for each in rising order.
- **A seat** gives an open file a latch that no other file is appended to under. There are 128. A
  file takes one when it's appended to and keeps it until it's closed, whoever made it. If more than
  128 open files have been appended to, the rest share latches, and the report shows who met there.
- **A trip** takes a file's contents to a free seat, and home at its last close. It takes several
  steps and no lock. A thread that needs the contents meanwhile finishes the trip itself.
- **A group** on a device with no latency lends a growing file up to 32 KiB ahead. Those blocks
  count as free until they're written, and the group takes them back if it runs short.
- **Opening a feed** holds both directories and the file, and makes every check before it changes
  anything. If the file is busy, it lets go of the directories while it waits. Only the first
  opening on an archive reads its names, since the directory then keeps their numbers in order.
- **A feed's append** is an append to its live file, under the feed's own handle. To rotate, it
  locks the feed and then that file, and writes the record in a new file that has no name yet. Only
  then does it lock both directories, to move one file, seal it and name the other. So no directory
  is held for the device's latency.

## Reading the report

Waits for locks are counted and timed, once each. Waits for latches are mostly too short for that,
so they're sampled. They get rows of their own, which have `is_estimate` set and print like this:

    thread  waited for       times        total       longest
    t0      directory /live  1846+  about 2.04s  about 0.08ms
    t0      directory /live      2      0.011ms       0.008ms

An estimate's total stands for all of the thread's meetings there, and is never longer than the time
in which they were seen. The other two figures are of the waits that were caught. A thread only gets
such a row if it was seen at a latch together with another, so a slow or a lone thread has none.

- **How close it is.** In test/waits.stet, crowds that change something get from two fifths to all
  of the time that they lost. Crowds that only read lose little, and may get a tenth of it, or three
  times as much. A thread that loses its core in a crowd is charged for that time too. So while
  other programs have the cores, a crowd of under a second may get a tenth of its time, or twice it.
- **How many meetings can go unseen.** Steps are timed for 128 µs in every 7.8 ms, and a meeting is
  caught if it lasts past a tick of 16 µs. That's one catch for each millisecond lost, or one in
  10,000 meetings of 100 ns. So 50,000 of those go unseen less than once in a hundred times, if
  they're spread out. A crowd that's over within 7.8 ms can go unseen however thick it is, which is
  up to about 100,000 meetings. A session may also miss a window by up to 256 calls.
- **What isn't timed.** `close`, `size`, `is_sealed` and `usage` have no session to charge. So an
  open is counted twice to stand for its close, and the others only show in the rows of those that
  they hold up, as does a check of whether a file is live. A writer gets most of the time that it
  loses to `is_sealed`, and about a tenth of what it loses to `usage`. The steps that make or free
  a file, or that follow the taking of a lock, aren't timed either.
- **Neighbors.** Separate directories can share a latch, and so can a file that's being appended to
  and one that's being opened or read. Each thread's row then has the place that it asked for.
  Sessions in one lane meet at `directory /`. The runtime has 256 latches, so on a device with more
  than 48 groups, the later ones share theirs with other things, and those meetings aren't seen.

## Speed

bench/desk.stet runs a trading desk's day, which has 64 million records, with rotations, markers and
a reader, on 16 groups of 32 MiB. These are medians on four cores:

| Capture threads | The day | Peak memory |
|-:|-:|-:|
| 1 | 9.40 s | 22 MiB |
| 4 | 2.86 s | 85 MiB |
| 16 | 2.60 s | 323 MiB |

Most of the time goes to each append's one latch, and to cache lines that the reader has had. So one
thread's time varies by a third, with which cores it and the reader get. Most of the memory is the
files' own bytes, since the device only has memory behind the blocks that are in use.

Four threads with a feed each append a million records of 64 bytes apiece in about 125 ms, and take
145 ms if they rotate files by hand. Reopening 8,000 feeds on one archive takes 20 ms, where
archiving its 800,000 files takes 2.7 s.

bench/main.stet times single calls on a device with no latency. These figures are millions of calls
a second. They vary by a third between runs, and were taken on a faster machine:

| Load | 1 thread | 4 threads |
|-|-:|-:|
| Append 64 bytes, a file each | 68 | 89 |
| Append 4 KiB, a file each | 3.9 | 6.5 |
| Append 64 bytes, one file | 63 | 9.1 |
| Create or remove, a directory each | 7.2 | 11.6 |
| Create or remove, one directory | 7.5 | 3.0 |
| Rotate or remove, directories each | 3.9 | 7.6 |

For the estimates' sake, a call that can't change its session reads the clock, which takes 30 ns.
A program with a single thread pays almost nothing for latches. Making, moving or removing a
directory always passes the root's latch, as does any swap, so those calls don't get faster with
more threads. A file that needs another seat each time it's opened takes about 1.8 µs to open,
append to and close, however large it is.

## Where things are

| Place | What's there |
|-|-|
| groupfs.stet | It has the main public types, and lists the parts of the module. |
| volume/ | Each part has one job, and begins by explaining it. Start with stripes.stet and locking.stet. |
| The other .stet files at the top | These are plain structures and rules, such as a lock's record and the order of paths. |
| volume/proved.stet, proofs/ | These have the claims on whole calls, and the terms that claims use. |
| .tests files, tests/ | These are the simulated tests and the plain models. groupfs.tests has the parts' helpers. |
| test/ | These scripts use real threads and real limits, and test/support/ has their helpers. |
| demo/, bench/, importer/ | These are programs that use the package. |

`stet test` runs the simulated tests. A change has to pass `stet prove --thorough`, and then
`stet test --thorough --scripts`. NOTES.md lists the rules that it has to keep.

## Proofs and tests in detail

The words that this section uses are explained under [How it locks](#how-it-locks).

### What's proved

The proofs cover one step or one call at a time. They say what a step does, and which steps a call
takes, whatever other threads do between them. For `open_feed`, `append_to_feed` and `rotate_feed`,
only the rules about steps and those under **Feeds** apply.

**Locks**
- In the ordinary way, a call locks directories in the order of their paths, which has no circles.
  Each is the root, or the one that its parent had under the path's next name, and the parent is
  still held. No call that takes a path, but for `open_feed`, locks a file or a group.
- A call in the quick way has let go of every share and directory when it waits or ends, and never
  asks to be handed a lock. A call that makes lanes forget a name holds no share while it waits.
- An append locks no directory, and locks its one file before any group. When it waits for a group,
  it holds only lower ones. When it looks for one with room, it tries them all before it waits.
- A call that asks for a file's lock, or waits its turn at a group, only goes on once it has that
  lock to itself. That it also has the lock of a group that it picks without waiting, and keeps its
  file locked until it's done, is only tested.
- A lock's record never shows a writer together with another holder. Waiters join the back of its
  line and are let in from the front, and no step leaves one there that could have the lock.

**Moves**
- In the ordinary way, `rename`, `swap` and `rotate` only move something if neither of the two paths
  is inside the other. They hold every directory from where the paths fork down to both ends, until
  both names have changed.
- Before a directory is moved, swapped, replaced or removed, each lane that its entry lists is made
  to forget it, under that lane's share. A lane is listed before it learns a name, and until it
  forgets it. A directory is only replaced or removed after it was found empty under its own lock,
  and while its parent is still held.
- A swap of two different names that succeeds has given each what it found under the other. One that
  fails, or is of a name with itself, changes no name. None of those frees a file or a directory,
  takes or frees a block, or waits for the device.
- A rename only replaces something of the same kind, and nothing if it's told to refuse.
- The quick way never gives a name to a directory, or takes one from it. It keeps the shares that
  it took on the way until it's done.

**Names**
- A directory's table finds exactly what was last set under each name, and knows when it's empty.
  Each step changes only the names that it's given, in a directory or in a lane.
- `create`, `open_or_create` and `make_directory` only add the name that they found free, either
  under an exclusive lock that they still hold, or in the same step while nobody has the lock.
  `create` and `make_directory` succeed if they find it free, and fail with `exists` if they find it
  in use. `open_or_create` never fails with `exists`, and `rotate` only moves a file to a name that
  it found free.
- If any number of quick creates take their steps one after another, on a free name in a directory
  that nobody has locked, the first wins and no other does.

**Bytes and blocks**
- An append that succeeds adds all of its bytes to the end of its file, in one step, and one that
  fails adds none. No other step changes a file's bytes, until its last reference is given up, but
  for the two ends of a trip, below.
- A group's record starts with every block free, gives out only free ones, and counts them exactly.
- No step loses a block or gives one a second owner, whether it's free, in a file or spare. A thread
  that takes blocks out in one step hands them to the file or to their group before it returns, or
  to the far end of their trip.
- A file whose last reference is gone keeps only blocks that are on loan, with nothing written in
  them. A locked group is only found short once it has taken back the spare blocks of each borrower
  that it found. That it finds them all is only tested.

**Seats**
- A one-step append only goes ahead in its file's own seat, unless its session waives that. A file
  only goes to a seat that was booked while it was free. A booked seat is never taken, and a file
  only loses one by its own trip or last close.
- A trip takes all of a file's bytes and blocks, while its lock is free. The old stripe keeps them
  until the far end has been offered them, and that takes them just if it has that trip booked.
  Unpacking puts the same ones down and ends the booking, and no trip is booked twice.

**Feeds**

A file's *role* is ordinary, live or sealed. These rules say what a call does with the role, the
size and the feed's number that it's told. That it's told the true ones is only proved for an append
that takes a single step.

- An append to a feed that succeeds has added its record, and returns the number of the file that
  took it. One that fails has added nothing to the live file. That a record goes in just once, even
  when it starts a new file, is only tested.
- Unless it rotates, an append to a feed locks no directory, and only adds to a file that it found
  live under that number. It never takes a file past the limit, unless the file was empty.
- An ordinary append only adds to a file that it found neither live nor sealed. Both kinds of append
  check in the step that adds the bytes, or once they have the file's lock.
- The step that takes a file out of its feed leaves it its number. An opening that succeeds gives
  its file a number above the archive's highest, and never below the file's own. If the file has
  bytes and a number, it's that number. Finding the archive's highest is only tested.
- An opening that fails has created no file, changed no role and taken no feed's name. One that
  succeeds has taken a name that was free. That this is the feed's own name and archive path, and
  that it stays taken just until the feed closes, is only tested.
- A rotation only moves the live file once the next file has the record, and never fails after that.
  If it returns, it has sealed the old file, and made the next one live under the next number. The
  names that it checks and gives the two files, and that the old one stays locked until it's sealed,
  are only tested.
- A sealed file stays sealed until it's removed and closed, and each end of a trip hands the seal
  on. Only a live file is ever sealed.
- A file that's marked in its directory as possibly live is only swapped, replaced or removed once
  its role was checked, and found not to be live. The same goes for moving it in the ordinary way.
  That the quick way doesn't move it, and that every live file has the mark, is only tested.
- In the ordinary way, a rotation locks its directories in order. In the quick way, it holds no
  directory or share when it waits.

**The report**
- Appends and calls on paths have just two ways to wait for a lock, and each records its wait once,
  under the thread's name, even if it's canceled. No step loses a record, and the report counts
  each one once. Estimates never change those counts.
- A timed step is only taken for a meeting if a tick after its start was already signed in for at
  that stripe. Only a meeting starts an estimate's row.

### What's only tested

Some gaps are named above. These are the others.

**Many threads at once**
- Simulations check that the claims add up to no deadlocks, no loops or detached subtrees, one
  winner for each name, and no lost space. They try many orders of threads, with and without
  cancels, and test/stress.stet uses real threads. order.stet and volume/renames.stet say why.
- Other tests check what's left when a panic, or a limit on time or memory, stops a thread in the
  middle of a call.
- No proof says that the steps which lock a quick move's shares, let go of a lock or leave its line
  change the right locks. Nor does one say that a thread which is let in wakes up, or that a call
  which keeps being overtaken gets its turn.

**Paths and names**
- Only tests cover how a path is split into names. The same goes for the directory that the quick
  way reaches through a lane, the names that it moves or removes there, and the order that it gives
  two paths.
- Reading, listing, an append's offset, `usage` and the other refusals are compared with plain
  models.
- Tests check that no other thread finds a swap half done, that a stopped one is whole or absent,
  and which swaps are refused. They're in volume/swaps.tests, tests/ and test/swaps.stet.

**Files, groups and seats**
- Tests check that a file's references are counted rightly, and that `no_space` means that the whole
  device is short.
- They check that appends to separate files overlap, that one gets through if the idle groups have
  room for it, and which group a session is steered to.
- They check that each of up to 64 open files finds a seat, and that a session only waives one while
  it pauses between moves. A file that has moved has to be found again, and appends to it have to
  stay away from its home.
- They check that a trip's steps add up to one whole move, and that others go on wherever its thread
  stalls. It's proved that a call which returns has taken in the contents that it sent off, and
  volume/trips.tests stops a thread after each step.

**Feeds**
- Tests check that a feed's claims add up, across threads, to no deadlocks, each record at its
  offset, and archived files that are sealed when they're found and never change. tests/feeds.tests
  has a model and races, other tests stop a thread between the steps of a feed's calls, and
  test/feeds.stet uses real threads and limits.
- They also check that a record keeps its number through any reopenings, that one of several threads
  gets a feed's name, and that a feed doesn't rotate early.
- A test checks that an archive's numbers stay right as its names change, and that it's only read
  once. test/restarts.stet reopens 8,000 feeds on one archive.

**The report and the package**
- Tests check the report's places and times, which steps are timed, how close the estimates are, and
  that a lone thread has no row. test/waits.stet, test/neighbors.stet and test/feed_times.stet time
  real threads, for the estimates and to see that appends run at full speed.
- test/new_program.stet adds the package to a program outside the project, with just its two grants
  and no trust. It checks there that this page's two example programs run as shown, and runs
  importer/main.stet.

### What's checked at run time

A panic stops each of these, and the claims above are about the steps that get past it:

- A block is freed twice, or an append's extents aren't the blocks that it took.
- The ordinary way adds a name that has changed since it looked.
- A file's contents are moved onto another's, or two closes fetch them at once.
- A slot is given to two nodes, or a directory is discarded with names in it.
- A wait is recorded twice, or two waits get one number.
- A feed is opened with a limit of 0.
- A session, a file or a feed is used with another volume. That can end the whole program.
