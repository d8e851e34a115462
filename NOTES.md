# Notes

## Open questions about the spec
None.

## Rules that must always hold
1. Threads never deadlock, because all of them take locks in one order.
2. Renames and swaps never make a directory loop or cut off a subtree, however many run at once.
3. When several threads exclusively create the same name, exactly one succeeds.
4. With up to 64 files open, appends to separate files don't wait for each other, while each thread
   has a group with room. It doesn't matter who made the files, or what was open before. A feed
   counts as one open file.
5. An append lands whole and once, or not at all, and never changes another file's bytes. A record
   that a feed accepts lands at the number and offset returned, however often the feed is closed and
   reopened.
6. No space is lost: a file's blocks are free again once it's removed and closed.
7. When threads lose time to each other, the report says where. It counts each wait for a lock once,
   even if the thread is stopped during it. A thread that met nobody has no row.
8. Wherever a panic or a limit stops a thread, no file loses a byte, no space is lost, and the other
   threads go on. A move, a swap or a rotation that it was making is whole or absent.
9. A swap is one step. No other thread finds either name missing because of it, or finds only one
   half of it done, and one that fails changes nothing.
10. A file that a feed archives is sealed before anyone can find it there. It stays sealed, and its
    bytes never change.
11. A call on a feed that fails rotates nothing, seals nothing and uses no number. An opening that
    fails changes nothing.
12. No two open feeds have the same last name and archive path. When several threads compete to
    open them, exactly one succeeds.
13. A program that follows README.md can use the package, granting only tasks and the clock, and
    without trusting it. So the package can't use `atomic`, or anything else that needs trust.

## Other rules that a user would notice

Names and moves:
- Names are compared byte by byte, and have no limit on their length. Extra slashes in a path are
  ignored, even after a file's name.
- A call that has passed a directory goes on inside it, even if that directory is then moved.
- An open file follows its contents through a rename, a swap or a rotation. One that's removed or
  replaced stays usable, and keeps its blocks, until its last handle is closed.
- A rename replaces a file with a file, or an empty directory with a directory. A rotation never
  replaces anything.
- If a move has several problems, a bad path or the root is reported first, then the way to its
  source, then the way to its target, and then the two names themselves. For a feed's rotation,
  those are `not_found` for the live name, then `exists`, and then `no_space`.

Appends and the device:
- Files only grow. An append fails with `no_space` only if the whole device lacks the blocks. To be
  sure of that, it may hold several groups at once, and hold up others.
- Sessions start in the groups in turn, and stay in the last one that they were steered to.
- The device's latency is paid once for each read and each append, and once more when an append
  takes blocks. Changing a directory and freeing blocks take no device time.
- If another open file has the seat at a file's own latch, an append moves the file to a free one,
  provided that it isn't locked. A session moves at most one file in 8 calls, and after finding
  no seat free it looks again in 4,096. Until then the two files share the latch.
- A file that's opened during its last close may still lose its seat. Its next append finds another.

Waits:
- A cancel only ends a wait for a lock. A call that has its locks finishes, and skips what's left
  of the device's latency.
- A call that finds a lock busy may be overtaken up to eight times before it keeps its place in
  line. Each of those waits counts in the report.
- The report has a row for each thread's name and place, and another if there's an estimate. It
  grows until it's taken.

Feeds:
- A feed's archive may be its live file's own directory.
- Any name in the archive counts toward a feed's first number, even a directory's. After
  999,999,999,999 the numbers go on with 13 digits, which a later feed doesn't count.
- An empty record's position has its live file's number. If that file is still empty when a feed is
  next opened on it, it may move on to a higher one.
- Opening a feed waits its turn among the ordinary appends to its file. Those ahead of it land, and
  count toward whether the file is empty.
- A call on a feed may have the last live file that it knew of open for a moment. If that one has
  just been removed, its blocks are free once the call returns.
- A rotating append takes its record's blocks before the files move. If a path changes or a cancel
  comes just then, it fails and gives them back, and another append may have found them in use.
