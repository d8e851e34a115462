# Notes

## Open questions about the spec
- **Does anything have to survive a restart?** The spec is about concurrency, and its device is
  simulated, so nothing does. The device only has memory behind the blocks that are in use, and
  directories are in memory.
- **Is a whole path looked up at one instant?** It can't be if a walk lets go of each parent, as the
  spec asks. A call that has already passed a directory goes on inside it if that directory is
  moved, as on Linux.
- **Does every walk have to pass the directories' own locks?** It's taken that handing on a lane's
  own lock on each directory is what the spec asks too. The first walk, and each call that makes,
  moves or removes a directory, uses the directories' own.
- **May appends to separate files share a latch?** There are 128 for files. Files that are created
  while the others are open get different ones, as far as those go. But of those that a session
  creates and closes, every eighth shares one. Four threads that then opened such files appended
  four times as slowly, and the report said "No thread waited", since it leaves out latches. A latch
  for each file would need a fixed limit on files, and timing latches would slow every append.
- **May an append that can't find idle room hold up others?** It holds each group while it waits for
  the next, which is how `no_space` is exact. The alternative is to refuse some appends that fit.
- **Should a session used with the wrong volume end the whole program?** It does, even inside
  `tasks.isolated`, since the check is made under a latch. Checking first would cost each call.
- **How quiet is the quiet feed?** The ticket for tuning didn't say. bench/desk.stet gives it one
  record in 50, unless it's told otherwise.

## Rules that must always hold
1. Threads never deadlock, because all of them take locks in one order.
2. Renames never make a directory loop or cut off a subtree, however many run at once.
3. When several threads exclusively create the same name, exactly one succeeds.
4. Appends to separate files don't wait for each other, while each thread has a group with room.
5. An append lands whole and once, or not at all, and never changes another file's bytes.
6. No space is lost: a file's blocks are free again once it's removed and closed.
7. Each time that a thread has to wait for a lock, the report shows it.

## Other rules that a user would notice
- Names are compared byte by byte, and have no limit on their length. Extra slashes in a path are
  ignored, even after a file's name.
- An open file follows its contents through a rename or a rotation. One that's removed or replaced
  stays usable, and keeps its blocks, until its last handle is closed.
- A rename replaces a file with a file, or an empty directory with a directory. A rotation never
  replaces anything.
- If a move has several problems, a bad path or the root is reported first, then the way to its
  source, then the way to its target, and then the two names themselves.
- Files only grow. An append fails with `no_space` only if the whole device lacks the blocks.
- An append may take its blocks from several groups, which it holds together. If the idle ones are
  short, it waits for each group in turn, and other appends may then wait behind it.
- Sessions start in the groups in turn, and stay in the last one that they were steered to.
- The device's latency is paid once for each read and each append, and once more when an append
  takes blocks. Changing a directory and freeing blocks take no device time.
- A cancel only ends a wait for a lock. A call that has its locks finishes, and skips what's left
  of the device's latency.
- If a panic or a limit stops a thread, a move or a rotation is made whole or not at all, and a wait
  that the thread was in still counts in the report.
- A call that finds a lock busy may be overtaken up to eight times before it keeps its place in
  line. Each of those waits counts in the report. Waiting for a latch doesn't.
- The report has a row for each thread's name and place, and grows until it's taken.
