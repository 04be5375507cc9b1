# batchdiff

Watches a drop folder for revisions of payment batches. It compares each one with the batch's last
accepted revision, and reports every payment as added, removed, amended or unchanged. A revision
that repeats a key is rejected in full. It runs on Linux.

## Running it
Build it with `stet build`, which writes tmp/main. Give it the drop folder and a folder for reports:

    mkdir drop
    tmp/main drop reports &
    printf 'key,amount,payee\nP1,100,Acme\nP2,20.50,Bolt\nP3,7,Cole\n' > drop/rent.r1.csv
    printf 'key,amount,payee\nP1,100,Acme\nP2,19,Bolt Ltd\nP4,40,Dunn\n' > drop/rent.r2.csv
    sleep 3
    cat reports/rent/0002-r2-accepted/report.txt
    kill $!

The report is:

    Batch rent, revision 2: accepted
    Compared with: revision 1 (0001-r1-accepted)

    Payments: 3 -> 3 (0)
    Total: 127.50 -> 159.00 (+31.50)

    Added: 1 payment (+40.00)
      P4  40.00  payee="Dunn"

    Removed: 1 payment (-7.00)
      P3  7.00  payee="Cole"

    Amended: 1 payment (-1.50)
      P2
        amount: 20.50 -> 19.00 (-1.50)
        payee: "Bolt" -> "Bolt Ltd"

    Unchanged: 1 payment (0.00)
      P1  100.00

- **A revision** is a UTF-8 CSV file named `BATCH.rN.csv`. It has the columns `key` and `amount`, and
  any others. It's read once it has been closed and left alone for two seconds, or for the time
  that `--settle` gives. The safest way to send one is under a name that starts with a dot, and then
  to rename it. The drop folder is never changed.
- **Each revision gets a folder** under reports, whose name ends in `accepted` or `rejected`. It has
  report.txt and a copy of the file. The last accepted one is the baseline, so don't edit or remove
  them. To retire a batch, remove its files from the drop folder, and then its whole folder of
  reports.
- **The log,** on standard error, gives each revision's batch, verdict and reason.
- **It can be stopped at any time,** and catches up when it's started again. It exits with 1 if it
  can't start or can no longer watch the drop folder, and with 2 for a wrong command line.

Revisions are held in memory. Comparing two of a million payments each, with five columns, takes a
few seconds and about 1.5 GB. NOTES.md has the finer rules and the open questions.

## What's proved
- Every key in either revision is in exactly one class, and it's the right one.
- An amended payment has at least one field listed. Those are exactly the fields that differ, with
  their old and new values.
- The totals and counts are those of the two revisions. The change in the total equals the added
  amounts, minus the removed ones, plus the differences of the amended ones.
- A revision's rows are refused exactly when a key is repeated, a key is missing or an amount can't
  be read, and every repeated key is among the reasons. Otherwise each row becomes one payment.
- Of a batch's recorded revisions, the one chosen as the baseline is the last that was accepted. A
  revision whose number is below that of the baseline it's given is never accepted.

## What's only tested
Reading the CSV and its amounts, loading the baseline, passing values between the proved steps,
and the text of the report, which is also compared with a simple model. So is all that touches the
system: noticing files, their order, and that each gets one report through simulated crashes, power
cuts and full disks. The scripts in test/ run the built program on real files.
