# Reviews

## 2027-01-07, at f855023
Four bugs, none in the comparison or the totals. Below, `\n` is a line break and `H` is
`key,amount\n`.

### Bugs, worst first
Bugs 1 and 2 need a differ that isn't root and doesn't own the file, as when each unit has its own
account. I set that up by giving the files to another owner with `chown`, and starting the differ
with `setpriv --bounding-set=-lease --inh-caps=-lease tmp/main drop reports`. As plain root it gets
both right.

**1. A finished revision gets no report if its time is set just after it's closed.**
- Input: rent.r1.csv is H and `A,1\nB,2\n`. Write rent.r2.csv as H and `A,5\nB,2\n`, close it, and
  at once run `touch -c -m -d '2027-01-06 09:00' drop/rent.r2.csv`, like a tool that keeps a file's
  date. Later, send rent.r3.csv as H and `A,5\nB,3\n`.
- Right: r2 is accepted after two seconds, since it's "closed and left alone" (README.md). Then r3
  is compared with r2: 1 amended, total +1.00.
- Seen: `waiting for the sender to close the file` each minute, though nobody has it open, and still
  no report after two minutes. r3 was compared with r1: 2 amended, total +5.00. After a restart, r2
  was rejected as late. Trimming a closed file with truncate(2) leaves it waiting in the same way.

**2. Half of an upload that's still open is accepted, and becomes the baseline.**
- Input: r1 as above. With the differ running, open rent.r2.csv and write H and `A,1\n`. Run `touch`
  on it from another process. Four seconds later, write `B,2\n` and close it. Or, in place of the
  `touch`, open it as `.up` and rename it to rent.r2.csv while it's open.
- Right: one report, with 2 unchanged. README.md says that a file is read once it's closed. NOTES.md
  only excepts an upload that began before the differ started, or before Linux dropped events.
- Seen: with no warning, 0002-r2-accepted has B removed (-2.00). Then 0003-r2-accepted has B added
  (+2.00), though B never changed.

**3. A revision numbered above 9223372036854775807 gets no report.**
- Input: H and `A,1\n` as rent.r20270107153000123456.csv, which is a time down to microseconds.
- Right: it's accepted. NOTES.md allows "up to 199 digits in all", and gives no other limit.
- Seen: `warn: ignored`, with the untrue reason `its name isn't BATCH.rN.csv`. The same goes for
  r9223372036854775808. A test expects that, so it may be NOTES.md that's wrong.

**4. The log can lose a rejection's count of other problems.**
- Input: H, then `N/A,1\n` 250 times, then `B,1\nB,2\nC,x\n`.
- Right: the reason ends in `(and 2 more problems)`. NOTES.md says that the log has "a rejection's
  first reason and the number of others".
- Seen: it ends in `215, 216, 2...`, with no count. The report is complete.

### For the owner to decide
I saw each of these. README.md or NOTES.md names this first group, but each could hurt a user.
- A file that's cut between two rows is accepted, and the rest of its payments show as removed. If
  it's cut after its header, they all do. Should a file end with a count or a total?
- 12500 KWD, re-sent as 12.500 KWD, is accepted as a fall of 12487.500. EUT is accepted for EUR.
- If the newest folder is removed, or just renamed to `0002-r2-accepted paid`, r3 is compared with
  r1, and nothing is logged.
- If the baseline's copy is edited from 1 to 900 and its checksum is removed, a revision with 900
  is reported as unchanged.
- An old baseline of `007,100` and `7,200`, followed by `7,100`, has 007 removed and 7 amended from
  200 to 100. That's one key in two classes, and is NOTES.md's open question.
- A revision that's left open while the next one lands is rejected as late when it's closed. So is
  r3 after a mistaken r22, though README.md's steps for taking that back work.
- `P1` and `p1`, or the two spellings of `ü`, are accepted side by side as different payments.
- A column's name of 100 KB on 500 rows makes a report of 50 MB.

Neither file names these:
- A revision that was hard-linked into the drop folder, and is then rewritten through its other
  name, gets no new report and no warning.
- If r2 is followed by a different r02, and the unit then sends its r2 again to go back, there's no
  report and no warning. r02 stays the baseline. NOTES.md's rule on unchanged bytes implies this.
- After a restart, new revisions can wait behind every old file in the drop folder. That took 4 s
  for 1,000 revisions of one batch, 12 s for 3,000 and 66 s for 9,000. It took 39 s for 10,000
  batches of three.

### What I tried without finding a bug
- 3,200 random revisions against a model of my own, for verdicts, classes, order and totals. They
  had leading zeros and mixed currencies, and began from baselines saved by two older versions.
- The edges of amounts, odd CSV (byte-order marks, blank rows, quoted line breaks, a second header)
  and odd file names, including some that aren't UTF-8.
- A million payments that lose their zeros (5 s, 2.0 GB), a million repeats of a key, 100,000
  columns, a cell of 20 MB and a low STET_MEMORY.
- Links, a pipe, a socket, very deep and fast-changing subfolders, a drop folder reached through a
  link, the log written into the drop folder, an overflow of change events, a second differ, and 25
  kills while it worked through 60 revisions.

I didn't try a real full disk, a power cut or a network folder.
