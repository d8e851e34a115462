# Notes

## Open questions about the spec
- **Does anything have to survive a restart?** The spec is about concurrency, and its device is
  simulated, so nothing does. Files' bytes are on the device, and directories are in memory.
- **Is a whole path looked up at one instant?** It can't be if a walk lets go of each parent, as the
  spec asks. A call that has already passed a directory goes on inside it if that directory is
  moved, as on Linux.

## Rules that must always hold
1. Threads never deadlock, because all of them take locks in one order.
2. Renames never make a directory loop or cut off a subtree, however many run at once.
3. When several threads exclusively create the same name, exactly one succeeds.
4. Appends to separate files don't wait for each other, as long as there's a group for each thread.
5. An append lands whole and once, or not at all, and never changes another file's bytes.
6. No space is lost: a file's blocks are free again once it's removed and closed.
7. Each time that a thread has to wait for a lock, the report shows it.
