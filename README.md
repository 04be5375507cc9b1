# batchdiff

A business unit often sends a corrected revision of a payment batch, and the treasury team needs to
know exactly what changed before anything is paid. The differ watches a drop folder for those
revisions. It compares each one with the batch's last accepted revision, which is called the
baseline, and reports every payment as added, removed, amended or unchanged. A revision that repeats
a key is rejected in full. It runs on Linux.

## Running it
Build it with `stet build`, which writes tmp/main. Give it the drop folder and a folder for reports:

    mkdir drop
    tmp/main drop reports &
    printf 'key,amount,payee\nP1,100,Acme\nP2,20.50,Bolt\nP3,7,Cole\n' > drop/rent.r1.csv
    printf 'key,amount,payee\nP1,100,Acme\nP2,19,Bolt Ltd\nP4,40,Dunn\n' > drop/rent.r2.csv
    printf 'key,amount,payee\nP1,100,Acme\nP2,ten,Bolt Ltd\nP1,40,Dunn\n' > drop/rent.r3.csv
    sleep 3
    cat reports/rent/0002-r2-accepted/report.txt
    cat reports/rent/0003-r3-rejected/report.txt
    kill $!

Revision 1 has no baseline, so all its payments are added. Revision 2 is compared with it:

    Batch rent, revision 2: accepted
    Compared with: revision 1 (0001-r1-accepted)

    Payments: 3 -> 3 (0)
    Total: 127.50 -> 159.00 (+31.50)

    Added: 1 payment (+40.00)
      P4  40.00  payee="Dunn"

    Removed: 1 payment (-7.00)
      P3  7.00  payee="Cole"

    Amended: 1 payment (-1.50)
      P2
        amount: 20.50 -> 19.00 (-1.50)
        payee: "Bolt" -> "Bolt Ltd"

    Unchanged: 1 payment (0.00)
      P1  100.00

Revision 3 is rejected, so revision 2 stays the baseline:

    Batch rent, revision 3: rejected
    The baseline stays: revision 2 (0002-r2-accepted)

    Problems:
      key P1 is repeated, on lines 2, 4
      line 3 has "ten" where an amount such as 1250.00 belongs

The log, on standard error, gives each revision's batch, verdict and reason:

    warn: rejected batch="rent" revision=3 report="0003-r3-rejected" reason="key P1 is repeated, on lines 2, 4 (and 1 more problem)"

## On your first day
- **A revision is a UTF-8 CSV file named `BATCH.rN.csv`.** It has the columns `key` and `amount`,
  and any others. It has to end with a line break, which is LF or CR LF.
- **It's read once it has been closed and left alone for two seconds,** or for the time that
  `--settle` gives, apart from the limits under "When a file is finished". The safest way to send
  one is under a name that starts with a dot, and then to close and rename it. The differ never
  changes the drop folder.
- **Give each correction a higher number.** A revision whose number is below the baseline's is
  rejected as late. A file with the same bytes as when its name was last handled gets no report and
  no line in the log, so sending r1 again doesn't undo r2.
- **Each revision gets a folder** under reports, whose name ends in `accepted` or `rejected`. It has
  report.txt, a copy of the file in revision.csv, and its checksum in revision.sha256. The last
  accepted one is the baseline.
- **Don't rename those folders, or edit their copies.** To mark a report as paid, add a file.
- **If a report doesn't appear, read the log,** and see "Held batches" and "When a file is finished"
  below.

The sections below give the details and the limits by subject, and NOTES.md has the finer rules.

## What a revision holds
### Keys
Leading zeros don't count in a key made only of the digits 0 to 9, so 000101 and 101 are one key,
but P007 isn't P7. A file that has both 007 and 7 repeats a key, and is rejected.

### Currencies
A batch may mix currencies, in a column named `currency`. If any row has one, every row needs a code
of three letters. Each currency then has its own total, as in
`Total JPY: 150000 -> 140000 (-10000)`, and nothing is converted. Amounts are read and shown with
their currency's decimals, such as none for JPY, two for EUR and three for KWD.

Three mistakes get no warning:
- If the column has another name, such as `Currency Code`, or has an invisible character in its
  name, euros and yen are added into one total.
- A mistyped code, such as EUT, is a currency of its own.
- 12.500 KWD is always twelve and a half, even if its sender meant 12500.

### Damaged files
A file is rejected if it doesn't end with a line break, or if it has a zero byte, since a broken
transfer leaves those signs. Other damage isn't seen if the file is still valid:
- A file that's cut exactly between two rows is accepted, and the rows after the cut show as
  removed.
- A quote opens a cell that runs to the next quote, even on a later line. So two ditto marks (`"`)
  swallow the rows between them, and any key that's repeated there, with no warning.

## The folder of reports
**Stop the differ before you move or remove reports.** If it's comparing a revision just then, it
makes the folders again and saves that report alone, and the batch is then held as out of sequence.
If it's started with no folder of reports, it makes an empty one, and every batch starts afresh with
no warning. A service that restarts by itself would do that after a move.

Reports and copies don't keep a revision's permissions. They get the differ's umask, so under 022
everyone can read them. Restrict the folder of reports if that matters.

### Held batches
An edited baseline or a renamed folder holds its batch, which gets no more reports while other
batches go on. The log names the batch and the folder each minute while a revision waits. Once
you've mended it, the waiting revisions go ahead within a minute.
- **If the baseline's copy was edited,** put the right bytes back, such as from the drop folder.
  `sha256sum -c revision.sha256` says whether a copy is right.
- **If a report's folder was renamed, or copied beside the others,** give it its name back, or move
  the copy away. Any folder directly in a batch's reports holds the batch if it has a revision.csv,
  and a name that the differ doesn't give. Other files and folders there are ignored.

### Changes that aren't caught
These can change the baseline with no warning:
- A folder is deliberately forged, checksum and all.
- The copy is edited in a folder with no checksum, because an earlier version of the differ wrote it
  or someone removed that file. Such a baseline is taken as it stands, with the amounts it had then.
- A folder gets another name that the differ could give, as from 0002-r2-accepted to
  0002-r2-rejected.
- The newest folder is moved elsewhere, even into a subfolder, or is renamed and loses its
  revision.csv. That's the same as taking its revision back.
- The batch's own folder is renamed, as from rent to `rent paid`. The batch then starts afresh.

### Taking back a revision
If rent.r22.csv was sent in mistake for r2 and accepted, r2 to r21 would be rejected as late. To
take it back:

1. Stop the differ.
2. In the drop folder, rename rent.r22.csv to rent.r2.csv, or remove it. If it stays, it's accepted
   again.
3. In reports/rent, remove its folder, such as 0002-r22-accepted, and every folder with a higher
   number at the front. Leave no gap, and rename none. To keep their reports, move them out of
   reports/rent, or into a subfolder there.
4. Start the differ. The last accepted folder that's left is the baseline. Each file in the drop
   folder whose report was removed is handled again, in the order of their numbers. So if r3 is
   there, have r2 there too before you start, or r2 will be late.

The differ can't tell this from a newest folder that's removed by accident, and logs neither.

### Retiring a batch
Stop the differ, and remove the batch's files from the drop folder and its whole folder of reports.

## When a file is finished
Linux tells root and a file's owner whether the file is open, if it's on a local disk. Otherwise, as
when each unit has its own account, the differ only hears of writes and closes, and not who made
them. It then uses one rule: **a file counts as open from a write until the next close, even if it's
renamed meanwhile.** A plain `touch` doesn't count as a close, and setting the date back doesn't
count as a write. While a file counts as open, the log says `waiting for the sender to close the
file` each minute, and later revisions go ahead.

**A finished file may wait wrongly,** where it looks just like an open one:
- It was trimmed or extended by its name, without being opened.
- Its modification time alone was set, as by `touch -c -m`, to within two seconds of the present,
  or to any time if the file was linked into place.
- Its sender set its date or its mode just before closing it, and its times are as `touch` leaves
  them. `cp -p` can do that when it writes over a file, from a source that's under two seconds old,
  or if `touch` follows at once. So can any such sender on a disk that doesn't record when files
  were created.

**To release it,** first make sure that it's complete. Then open and close it without writing, as
`: >> drop/rent.r2.csv` does, or move it out of the drop folder and back. `touch` may not do it.
Restarting the differ releases every file, even one that's really open. If a later revision was
accepted meanwhile, this one is rejected as late, unless you first take that one back.

**Part of an upload may still be judged,** if it pauses for the settle time at the end of a row:
- It began before the differ was watching its folder, or before Linux last dropped change events.
- While open, it was moved in from outside the drop folder, or was linked or swapped into place.
- Another program opened it for writing and closed it, as `touch -m`, `touch -a` and `touch -d` do.
  Even a plain `touch` is missed within a few milliseconds of the file's creation, or if the file
  is renamed or gets a new mode over two seconds later, while the differ has been busy.
- It had been closed, and was opened again, written to and given another date, all before the differ
  could look at it. Renaming it, or changing its mode, over two seconds after the write does the
  same.

A unit avoids all of these by closing a file under a name that starts with a dot, and only then
renaming it.

A file that's hard-linked into the drop folder, and then rewritten by its other name, goes unnoticed
until a restart.

## Stopping, restarting and memory
The differ can be stopped at any time, and catches up when it's started again. A restart looks at
every file in the drop folder, and new revisions can wait behind those. That takes about a minute
for 9,000 revisions of one batch. If r2 and r02 land while it's stopped, or land together, r2 is
handled last, whichever is newer.

It exits with 1 if it can't start or can no longer watch the drop folder, or within a minute if
either folder is removed, moved or replaced. It exits with 2 for a wrong command line.

Revisions are held in memory. Comparing two of a million payments each, with five columns, takes a
few seconds and about 1.9 GB. A file that needs more than the machine has is named in the log, and
other batches go on. If other programs share the machine, set a lower limit, as in `STET_MEMORY=4G`,
or Linux may kill the differ first.

## What's proved
The proofs cover what the differ works out about a revision, and how it saves that. **The text of
the reports and the log is only tested,** including that it shows every payment, field and figure
that was worked out. The proofs don't rule out a panic, and they rely on Stet's own libraries.

- **Reading.** If a file can be read as CSV with the right columns, each row that has anything but
  spaces in it is kept, with every cell under its own column. That a blank row doesn't reject the
  file is only tested.
- **Keys.** Two spellings are one key exactly when they're the same, or they're all digits and
  differ only in their leading zeros.
- **The verdict.** A file that can be read is accepted exactly when all of these hold. Any other
  file is rejected.
  - Each row has a key and a good amount, and no key is repeated.
  - Each row has a currency code, or no row has a currency.
  - The file has no zero byte, and ends with a line break.
  - Its number isn't below the baseline's.
- **Repeats.** If a rejected file can be read, every key that it repeats is found, and no other.
- **The comparison.** Each row is one payment. Every payment in the file or the baseline is in
  exactly one class, and it's the right one. An amended payment has at least one changed field.
  Those are exactly the fields that differ, with their old and new values.
- **Matching.** Payments are only matched if they have the same key, and no key is both added and
  removed. A payment is added exactly when the baseline lacks its key. It's removed exactly when the
  file lacks its key, unless an old baseline has that key twice, as 007 and 7. Then the file's row
  is matched with one, and the other is removed. It takes the same spelling if there is one, and any
  other choice is only tested.
- **Currencies.** A payment whose currency has changed is always amended. Different codes are never
  taken for one currency. That eur and EUR are one is only tested.
- **The totals** and counts are those of the two revisions. Each currency has its own total, to
  which only its own payments add. The change in it equals the added amounts, minus the removed
  ones, plus the effect of the amended ones. The figures for the headings add up to that change.
- **Rounding.** The digits that are worked out to show a figure are exact, even if it has more
  decimals than its currency. That nothing is rounded as it's read or printed is only tested.
- **The baseline** is read from the copy in the batch's last accepted folder, and only if that copy
  matches its checksum or has none. An accepted file is read back as the same payments. A rejected
  revision is never saved as accepted.
- **Renamed folders.** A revision is only judged if each name in its batch's reports is one that the
  differ gives, isn't a folder, or was found to have no revision.csv. That the batch goes on once
  that's so is only tested.
- **Saving.** Once a file has been noticed and read, it gets one new folder, unless handling it
  fails. It gets none if it's the same as when its name was last handled. The folder only appears
  once the copy, the checksum and the report are safely on the disk. The differ adds such a folder
  in no other way, and never writes over or removes anything but its own unfinished draft.

## What's only tested
Besides the gaps above, these jobs aren't proved:

- Noticing files, reading their names, putting them in order, and telling when a file is finished
  or a folder is lost.
- Telling valid CSV from invalid, counting lines, and any reason for a rejection but a repeated key.
- What number an amount stands for, and which amounts and codes are good, such as 12.50 EUR but not
  12.500 EUR or 0.5 JPY.
- Working out a checksum, spelling the names of saved folders and files, and reading those back.
- Trying again after a failure, and surviving a crash.

The tests include these:

- Drawn CSV files are read back, with quotes, line breaks, blank rows and columns in any order.
- Drawn files are cut or zeroed at every byte, and drawn amounts are written in six notations.
- Reports are compared with a model (src/model.tests), on drawn pairs of revisions, with and
  without currencies and leading zeros.
- Drawn histories of two batches run through the real main on a simulated machine, with rejected,
  cut-off, late, re-sent and withdrawn revisions, edited copies, renamed folders, restarts, power
  cuts and full disks. Every saved file is compared with a model (src/model_folders.tests). Fixed
  histories also fail partway through saving.
- An upload begins at each step of reading a file, and either folder is lost in five ways.
- Another user's drawn uploads are renamed, touched, given other dates and paused.
- The scripts in test/ run the built program on real files, on a batch with every possible code, on
  files too large for its memory and, if they're run as root, on another user's uploads.

At run time it checks that a batch's folders have no gap, and that the baseline's copy matches its
checksum and is a valid batch.

## Where the tests are
`stet prove` proves the claims, and `stet test --scripts` runs the tests and the scripts. The tests
of src/NAME.stet are in src/NAME.tests, along with those that follow its subject all the way to a
report, as in keys.tests, currency.tests, money.tests and transfer.tests. A subject that spans
several modules has a file of its own:

| File in src/ | Subject |
|-|-|
| drop_folder.tests | Which files get a report, and in what order |
| upload_races.tests | Uploads that begin while their file is being read |
| held_batches.tests | Edited copies, and renamed or unreadable folders |
| old_baselines.tests | Baselines that an earlier version accepted |
| recovery.tests | Restarts, full disks and power cuts |
| drawn_histories.tests | Whole histories, compared with the model |

The helpers that they share are in the files named `*_helpers.tests`, and in test/helpers.sh.
