# Reviews

## 2027-01-07, at f855023
Four bugs, none in the comparison or the totals. Below, `\n` is a line break and `H` is
`key,amount\n`.

### Bugs, worst first
Bugs 1 and 2 need a differ that isn't root and doesn't own the file, as when each unit has its own
account. I set that up by giving the files to another owner with `chown`, and starting the differ
with `setpriv --bounding-set=-lease --inh-caps=-lease tmp/main drop reports`. As plain root it gets
both right.

**1. A finished revision gets no report if its time is set just after it's closed.**
- Input: rent.r1.csv is H and `A,1\nB,2\n`. Write rent.r2.csv as H and `A,5\nB,2\n`, close it, and
  at once run `touch -c -m -d '2027-01-06 09:00' drop/rent.r2.csv`, like a tool that keeps a file's
  date. Later, send rent.r3.csv as H and `A,5\nB,3\n`.
- Right: r2 is accepted after two seconds, since it's "closed and left alone" (README.md). Then r3
  is compared with r2: 1 amended, total +1.00.
- Seen: `waiting for the sender to close the file` each minute, though nobody has it open, and still
  no report after two minutes. r3 was compared with r1: 2 amended, total +5.00. After a restart, r2
  was rejected as late. Trimming a closed file with truncate(2) leaves it waiting in the same way.

**2. Half of an upload that's still open is accepted, and becomes the baseline.**
- Input: r1 as above. With the differ running, open rent.r2.csv and write H and `A,1\n`. Run `touch`
  on it from another process. Four seconds later, write `B,2\n` and close it. Or, in place of the
  `touch`, open it as `.up` and rename it to rent.r2.csv while it's open.
- Right: one report, with 2 unchanged. README.md says that a file is read once it's closed. NOTES.md
  only excepts an upload that began before the differ started, or before Linux dropped events.
- Seen: with no warning, 0002-r2-accepted has B removed (-2.00). Then 0003-r2-accepted has B added
  (+2.00), though B never changed.

**3. A revision numbered above 9223372036854775807 gets no report.**
- Input: H and `A,1\n` as rent.r20270107153000123456.csv, which is a time down to microseconds.
- Right: it's accepted. NOTES.md allows "up to 199 digits in all", and gives no other limit.
- Seen: `warn: ignored`, with the untrue reason `its name isn't BATCH.rN.csv`. The same goes for
  r9223372036854775808. A test expects that, so it may be NOTES.md that's wrong.

**4. The log can lose a rejection's count of other problems.**
- Input: H, then `N/A,1\n` 250 times, then `B,1\nB,2\nC,x\n`.
- Right: the reason ends in `(and 2 more problems)`. NOTES.md says that the log has "a rejection's
  first reason and the number of others".
- Seen: it ends in `215, 216, 2...`, with no count. The report is complete.

### For the owner to decide
I saw each of these. README.md or NOTES.md names this first group, but each could hurt a user.
- A file that's cut between two rows is accepted, and the rest of its payments show as removed. If
  it's cut after its header, they all do. Should a file end with a count or a total?
- 12500 KWD, re-sent as 12.500 KWD, is accepted as a fall of 12487.500. EUT is accepted for EUR.
- If the newest folder is removed, or just renamed to `0002-r2-accepted paid`, r3 is compared with
  r1, and nothing is logged.
- If the baseline's copy is edited from 1 to 900 and its checksum is removed, a revision with 900
  is reported as unchanged.
- An old baseline of `007,100` and `7,200`, followed by `7,100`, has 007 removed and 7 amended from
  200 to 100. That's one key in two classes, and is NOTES.md's open question.
- A revision that's left open while the next one lands is rejected as late when it's closed. So is
  r3 after a mistaken r22, though README.md's steps for taking that back work.
- `P1` and `p1`, or the two spellings of `ü`, are accepted side by side as different payments.
- A column's name of 100 KB on 500 rows makes a report of 50 MB.

Neither file names these:
- A revision that was hard-linked into the drop folder, and is then rewritten through its other
  name, gets no new report and no warning.
- If r2 is followed by a different r02, and the unit then sends its r2 again to go back, there's no
  report and no warning. r02 stays the baseline. NOTES.md's rule on unchanged bytes implies this.
- After a restart, new revisions can wait behind every old file in the drop folder. That took 4 s
  for 1,000 revisions of one batch, 12 s for 3,000 and 66 s for 9,000. It took 39 s for 10,000
  batches of three.

### What I tried without finding a bug
- 3,200 random revisions against a model of my own, for verdicts, classes, order and totals. They
  had leading zeros and mixed currencies, and began from baselines saved by two older versions.
- The edges of amounts, odd CSV (byte-order marks, blank rows, quoted line breaks, a second header)
  and odd file names, including some that aren't UTF-8.
- A million payments that lose their zeros (5 s, 2.0 GB), a million repeats of a key, 100,000
  columns, a cell of 20 MB and a low STET_MEMORY.
- Links, a pipe, a socket, very deep and fast-changing subfolders, a drop folder reached through a
  link, the log written into the drop folder, an overflow of change events, a second differ, and 25
  kills while it worked through 60 revisions.

I didn't try a real full disk, a power cut or a network folder.

## 2027-01-07, second review, at 6a7b39d
I looked where the review above didn't. Three small bugs, none in the matching of keys or the
totals. The code hasn't changed since, so its four bugs are still open. `\n` and `H` are as above.

### Bugs, worst first
**5. Reports that are moved or removed during a comparison come back in part, and block the batch.**
- Input: rent.r1.csv is H and the million rows `1,1\n` to `1000000,1\n`. Once it's accepted, send
  the same with `X,1\n` added as rent.r2.csv. 2.7 s later, while it's being compared, run
  `mv reports reports.old`. Or, at that moment, retire the batch as README.md says, which doesn't
  ask for a stop: `rm drop/rent.*; rm -r reports/rent`. The gap is a second or more at this size.
- Right: after the move, the differ exits with 1 (README.md), and r2 is either saved beside r1 or
  left for the next start. After the removal, the batch stays retired, and a new r1 starts it again.
- Seen: both times it made the folders again, saved a lone reports/rent/0002-r2-accepted, and logged
  `accepted`. After the move, r1 was in reports.old and r2 in reports, and only then did it exit.
  After a restart, or a new r1 for the retired batch, the log had `the batch's reports are out of
  sequence at number 1`, and the batch got no report.

**6. A blank row with a space in its key or amount rejects the revision.**
- Input: H and `A,1\n, \n`, as from a tool that puts a space after each comma.
- Right: accepted with one payment, as H and `A,1\n,\n` is. NOTES.md says that in a key or an amount
  "a cell of spaces … is an empty one", and it counts a row of empty cells as blank, and skipped.
- Seen: rejected, with `line 3 has no key` and `line 3 has "" where an amount such as 1250.00
  belongs`.

**7. Putting some column names in capitals amends every payment that fills the column.**
- Input: r1 is `key,amount,Straße\nA,1,x\n`, and r2 is `key,amount,STRASSE\nA,1,x\n`.
- Right: 1 unchanged, since column names "ignore case" (NOTES.md).
- Seen: 1 amended, with `strasse: "" -> "x"` and `"straße": "x" -> ""`. Turkish `Alıcı` and `ALICI`
  are kept apart too, though that pair depends on the language. `Empfänger` and `οδος` are fine.

### For the owner to decide
I saw each of these, and the review above lists none of them.
- Euros and yen are added into one total, with no warning, if their column isn't named exactly
  `currency`. 1 EUR and 100 JPY made 101.00 under `Currency Code`. So they did under a `currency`
  with an invisible character, such as a second byte-order mark at the start of the file.
- If r2 and then a corrected r02 land while the differ is stopped, r02 is handled first, and the
  older r2 ends up as the baseline. While it's running, and they land apart, r02 does.
- After the differ exits because its reports were moved, a restart makes an empty folder of reports
  with no warning. The next revision shows every payment as added. A service that restarts by itself
  would do this.
- A file with a hole in it, as a broken parallel upload leaves, can be accepted. With one block of
  4,096 zero bytes in 1,000 rows, five of seven such files were, with about 114 payments removed and
  one amended. Should a zero byte reject a file?
- Two ditto marks make one quoted cell, which swallows rows. `key,amount,payee\nA,1,Acme\nB,2,"\n`
  and then `A,3,"\n` is accepted with two payments, so the repeat of A isn't seen. It's valid CSV.
- A unit that goes back from r2 by sending its unchanged r1 again gets neither a rejection nor a
  line in the log, and r2 stays the baseline. That's NOTES.md's rule on unchanged bytes.
- A revision sent with mode 600 gets a copy and a report that everyone can read, under umask 022.
- A sender that takes a write lease on its file, and doesn't give it up, stops every batch for 45 s.
- U+FFF9 and the blank Braille cell, U+2800, aren't escaped in a report, though they may show as
  nothing or as a space.

### What I tried without finding a bug
- 508 runs of the built program, each with one system call failed or killed by strace: no space,
  read and sync errors, and no free file handles. After a restart, the saved files were the same as
  in a clean run every time.
- 1,500 random files against a model of a rejection's problems and line numbers, with quoted line
  breaks, CR LF and blank rows.
- 1,271 batch names, with every allowed byte at the start, middle and end. File times before 1970
  and far in the future. Odd paths for the folders, and the extremes of `--settle`. A REPORTS that
  ends in `/.` is refused at the start, as is a batch's folder that links elsewhere when it's used.
- Unreadable subfolders, and a drop folder that becomes unreadable. Subfolders, `chmod` and `ln`
  during another owner's paused upload. 12,000 opens of a file as it was being checked.
- Leaks of memory or handles, over 8,000 batches and 120 rounds of files too large for memory. A log
  that's full or isn't being read, and a limit on the size of files.
- Awkward large files, each under 2 s: 3 million problems, 16,384 columns, half a million cells with
  line breaks, and an amount of 20 million digits.

The disk errors were injected. I didn't try a real power cut, a network folder or a second account.
