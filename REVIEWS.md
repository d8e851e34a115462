# Reviews

## 2027-01-08, at 28076d7

Three bugs, in which threads slow each other down and the report doesn't say so. I found no lost
bytes or blocks, wrong position, deadlock or panic. The code hasn't changed since the review below,
so its bug and its three questions still stand. Times are from four cores, with no latency.

### Bug 1: appends to separate feeds hold each other up, with only four files open

- **Input.** On `Device { blocks_per_group: 1 << 19 }`, the first session makes /live and /archive,
  and then creates and closes /live/0 to /live/63. It opens a feed on /live/0 and appends a byte.
  One thread keeps appending 8 bytes to that feed. Three more each open a feed of their own, on
  /live/16, /live/32 and /live/48, and append 100,000 records of 9,000 bytes. Each limit is
  `1 << 40`, so nothing rotates, and each thread has its own session and a group with room.
- **Right answer.** They run as fast as with the three on /live/1, /live/2 and /live/3. Rule 4 in
  NOTES.md says that appends to separate files don't wait for each other, whoever made the files,
  and that a feed counts as one open file. If they do lose time, rule 8 says that it's reported.
- **What it did.** The small appends took over twice as long, and the large ones half as long again.
  In all 42 runs, the report had no row for any file or group. These are medians of 21 runs, and a
  second 21 agreed. With records of 4,096 bytes, a small append went from 36 to 72 ns.

  | The three threads append to | A small append | The whole run |
  |-|-:|-:|
  | Feeds on /live/1, 2 and 3 | 36 ns | 126 ms |
  | Feeds on /live/16, 32 and 48 | 86 ns | 189 ms |
  | Ordinary handles on /live/16, 32 and 48 | 36 ns | 124 ms |

### Bug 2: polling `is_sealed` makes a writer 20 times slower, and "No thread waited."

- **Input.** On 16 groups of 8,192 blocks, one thread appends 8 bytes ten million times to a feed on
  /live/fx, with a limit of `1 << 30`. Until it's done, three others each have /live/fx open and
  keep calling `file.is_sealed()`, as readers might that are waiting for the file to be final.
- **Right answer.** The report has a row for the writer at `file /live/fx`, with about the time that
  it lost (rule 8). It has one if the three call `file.size()` instead, with 3.1 s of a 4.0 s run.
  README.md lists what isn't timed, and `is_sealed` isn't there.
- **What it did.** The appends took 7.6 s in place of 0.35 s, and in another run 11.7 s in place of
  0.56 s. Both reports said "No thread waited." One poller costs the writer 50 to 90% more time,
  also with no row. An ordinary file is the same: 7 to 9 s in place of 0.3 to 0.45 s, and no row.

### Bug 3: the report misses threads that keep rotating empty feeds in one directory

- **Input.** Four threads each open a feed with an archive of its own, and call `rotate_feed` on it
  two million times, with nothing appended. First each live file has a directory to itself, and then
  all four are in one.
- **Right answer.** Either the two take about as long, or the report says where the time went
  (rule 8). It does say so when those feeds have records to rotate.
- **What it did.** They took 0.67 s apart and 2.8 to 3.3 s together. In four runs, the report was
  empty or had only rows of under a millisecond. It takes a tight loop, so this one matters least.

### What I tried

- Many tasks on each thread. In 4,400 runs on 1 to 5 threads, `isolated` calls had 2 to 9 tasks
  that shared files and feeds, and made random calls. They were ended by a panic, a sibling's
  failure or a limit, and some calls had deadlines. Records were whole, archived files were sealed,
  and every file and block came back.
- 3,500 runs under limits on time or memory with steps that are slow: names of up to 16 MiB,
  appends of 200 MiB, and a directory that keeps growing. Nothing was lost or left behind.
- 4,300 runs in which 2 to 6 threads had quotas that added up to the whole device, and reopened
  their files for each append. None got `no_space`. In as many more, four threads competed to open
  and close feeds on three paths, and each record was at the position returned.
- Sizes: blocks of 1 byte to 256 MiB, 1,024 groups, a million open files, 600,000 directories,
  16,000 tasks at one file or feed, and six threads listing an archive of 100,000 names as it's
  rotated into. Only an unlikely device was slow: with one nearly full group of 2^26 blocks, making
  and removing 100,000 files of 16 KiB took 37 s, against 0.6 s with 2^20 blocks.
- Control characters in a thread's name or a path, which the report prints safely.

## 2027-01-08, at 34382db

One bug, of speed. I found no lost bytes or blocks, deadlock, loop or panic.

### Bug: opening many feeds on one archive takes minutes

- **Input.** One thread, on `Device { blocks_per_group: 65536 }`, with /live and /archive. Open
  8,000 feeds, one for each symbol: /live/sym0 to /live/sym7999, each with the archive /archive and
  a limit of 64. Append 101 records of 64 bytes to each, which archives 100 files apiece. Close the
  feeds, and open them again.
- **Right answer.** They open in seconds at most. Archiving all 800,000 files took 2.2 s, and with
  an archive directory for each feed, opening them again takes 0.09 s. README.md limits neither the
  feeds nor an archive's size, and doesn't warn against sharing one.
- **What it did.** Opening them again took 320 s. With 2,000 feeds it took 15 s, so the time goes
  with the square. A few feeds are fine: 64 with 1,000 files each open in 0.16 s.

### For the owner to decide

Each of these follows a rule that's written down, and could still hurt a user. I saw each one.

1. **Reopening a feed can make a position that it has returned point at another record.** With a
   limit of 4, "aaaa" returns (1, 0) and "bbbb" returns (2, 0). Swap /archive with an empty /next,
   close the feed and open it again. "cccc" now returns (2, 0) too. After one more append,
   /archive/fx.000002 has "cccc", "bbbb" is in /archive/fx.000001, and "aaaa" is in /next/fx.000001.
   No call fails. The same happens with no swap, if an archiver has removed fx.000001, as the one in
   README.md does. NOTES.md says that the numbers start again, as the feeds' ticket asked. But its
   rule 11 says that each record lands at the number returned, and "bbbb" doesn't. Which should win?
2. **A reader can miss a file that's always at its path.** /cur/sub/data and /next/sub/data exist.
   One thread swaps /cur and /next, and then removes /next/sub/data and creates it again, 200,000
   times. Three others keep opening /cur/sub/data, and 80 of 2.6 million opens failed with
   `not_found`. NOTES.md allows it, since a call goes on inside a directory that it has passed. So
   it isn't safe to clear out a tree straight after swapping it aside, and README.md doesn't say so.
3. **Two feeds with the same name can open on one archive, and then one is stuck.** Open /live/fx
   and /other/fx on /archive, with a limit of 4. Once the first has archived fx.000001, each append
   that would rotate the second fails with `exists`. Should the second open be refused?

### What I tried

- 4,000 runs of random calls of every kind, on 2 to 6 real threads, and over 300 more on up to 20.
  A quarter each were plain, under deadlines, under limits on CPU time and under limits on memory.
  Devices had 1 to 70 groups and blocks of 1 to 40,000 bytes, with and without latency. Records were
  whole and at their offsets, archived files were sealed, and every file and block came back.
- 1,500 runs of appends, reads, swaps and removes against a plain model, with up to 400 open files
  and devices filled to the last byte. `no_space` and `usage` were exact, and the report was empty.
- Crowds of up to 200 threads on four cores. Feeds and creates hold up well. Swaps in one directory
  slow down sharply: 200,000 take 0.13 s on one thread, 2.3 s on 4 and 16 s on 16.
- 28 slips, planted one at a time in a copy, to check what README.md calls proved. 16 passed
  `stet prove`. README.md already left two of those to tests, and I corrected it for the other 14.
  `stet test` catches 13 of them. The last one, in which an append that has its file's lock is told
  that a sealed file is ordinary, passes that too. I didn't run the scripts in test/ on it.
