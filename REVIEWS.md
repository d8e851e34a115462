# Reviews

## 2027-01-08, at 34382db

One bug, of speed. I found no lost bytes or blocks, deadlock, loop or panic.

### Bug: opening many feeds on one archive takes minutes

- **Input.** One thread, on `Device { blocks_per_group: 65536 }`, with /live and /archive. Open
  8,000 feeds, one for each symbol: /live/sym0 to /live/sym7999, each with the archive /archive and
  a limit of 64. Append 101 records of 64 bytes to each, which archives 100 files apiece. Close the
  feeds, and open them again.
- **Right answer.** They open in seconds at most. Archiving all 800,000 files took 2.2 s, and with
  an archive directory for each feed, opening them again takes 0.09 s. README.md limits neither the
  feeds nor an archive's size, and doesn't warn against sharing one.
- **What it did.** Opening them again took 320 s. With 2,000 feeds it took 15 s, so the time goes
  with the square. A few feeds are fine: 64 with 1,000 files each open in 0.16 s.

### For the owner to decide

Each of these follows a rule that's written down, and could still hurt a user. I saw each one.

1. **Reopening a feed can make a position that it has returned point at another record.** With a
   limit of 4, "aaaa" returns (1, 0) and "bbbb" returns (2, 0). Swap /archive with an empty /next,
   close the feed and open it again. "cccc" now returns (2, 0) too. After one more append,
   /archive/fx.000002 has "cccc", "bbbb" is in /archive/fx.000001, and "aaaa" is in /next/fx.000001.
   No call fails. The same happens with no swap, if an archiver has removed fx.000001, as the one in
   README.md does. NOTES.md says that the numbers start again, as the feeds' ticket asked. But its
   rule 11 says that each record lands at the number returned, and "bbbb" doesn't. Which should win?
2. **A reader can miss a file that's always at its path.** /cur/sub/data and /next/sub/data exist.
   One thread swaps /cur and /next, and then removes /next/sub/data and creates it again, 200,000
   times. Three others keep opening /cur/sub/data, and 80 of 2.6 million opens failed with
   `not_found`. NOTES.md allows it, since a call goes on inside a directory that it has passed. So
   it isn't safe to clear out a tree straight after swapping it aside, and README.md doesn't say so.
3. **Two feeds with the same name can open on one archive, and then one is stuck.** Open /live/fx
   and /other/fx on /archive, with a limit of 4. Once the first has archived fx.000001, each append
   that would rotate the second fails with `exists`. Should the second open be refused?

### What I tried

- 4,000 runs of random calls of every kind, on 2 to 6 real threads, and over 300 more on up to 20.
  A quarter each were plain, under deadlines, under limits on CPU time and under limits on memory.
  Devices had 1 to 70 groups and blocks of 1 to 40,000 bytes, with and without latency. Records were
  whole and at their offsets, archived files were sealed, and every file and block came back.
- 1,500 runs of appends, reads, swaps and removes against a plain model, with up to 400 open files
  and devices filled to the last byte. `no_space` and `usage` were exact, and the report was empty.
- Crowds of up to 200 threads on four cores. Feeds and creates hold up well. Swaps in one directory
  slow down sharply: 200,000 take 0.13 s on one thread, 2.3 s on 4 and 16 s on 16.
- 28 slips, planted one at a time in a copy, to check what README.md calls proved. 16 passed
  `stet prove`. README.md already left two of those to tests, and I corrected it for the other 14.
  `stet test` catches 13 of them. The last one, in which an append that has its file's lock is told
  that a sealed file is ordinary, passes that too. I didn't run the scripts in test/ on it.
