# Reviews

## 2027-01-06, of 45e9556

Two bugs, both in whether a file with a bad complaint field is taken up. D is today.

### Bug 1: a bad field that isn't UTF-8 holds back the whole file

**Input.** A script copies an unknown category from a Latin-1 abuse report:

    D=$(date -u +%F)
    printf "complaint a $D 192.0.2.7 malware\ncomplaint b $D 192.0.2.8 hame\347onnage\n" > tmp/records.txt

**Right answer.** The server starts, logs line 2 as skipped for its category, and lists 192.0.2.7. README.md and the ticket say that a complaint with a bad date, address or category is skipped, and neither has encoding among the mistakes that refuse a file. The same word in UTF-8 is skipped.

**What it did.** It exited with 2, saying of the file only that `it isn't UTF-8 text`. No line is named, in a file that may have millions. On a reload it kept the old file, so 192.0.2.7 stayed listed after `exempt 192.0.2.7` was added. Such a byte in the date (`06-f\351vr-2027`) or the address (`m\374ller.example`) also stops it from starting, as does one in an id or a comment.

### Bug 2: a harmless skipped line holds back a file that clears the list on purpose

**Input.** The server is running on this file, and has skipped line 3:

    complaint a D 192.0.2.7 malware
    complaint b D 192.0.2.8 malware
    complaint z 2027-02-30 203.0.113.9 spam

Complaint `a` turns out to be false, so the postmaster deletes it, and also adds `exempt 192.0.2.8`.

**Right answer.** Neither address is listed. The ticket says that the file is taken up, with the answers that it would give if the bad line were blank. Rule 7 doesn't call for a refusal, since skipping isn't what empties the list: with that line blank, or with its date mended, the reload succeeds and lists nobody.

**What it did.** It refused the reload, even on SIGHUP, with `without its bad complaint lines (1), the file would empty the list`. Both the exempt address and the one with no complaint still got 127.0.0.5, with an expiry of D+8. A restart on that same file listed neither. Correcting the last listed sender's category from `malware` to `spam` is refused too.

README.md's wording of the refusal takes in this case, but the reason that it and NOTES.md give doesn't. It only happens when an edit leaves nobody listed.

### For the owner to decide

These gaps are already named in README.md or NOTES.md. I saw each one, and each could hurt.

- **A half-written file can list an exempt address.** One that was written in place, and cut inside a category before its `exempt` line, was taken up with the cut line skipped. Should a bad last line with no LF refuse the file?
- **The protection against emptying the list is easy to get past.** With 1,000 of 1,001 dates spoiled, the reload freed 1,000 senders. With every date spoiled, the server starts with an empty list. Only the log shows either. Weigh this and bug 2 in answering the open question in NOTES.md.

Two that you've already settled still behave as README.md says: an `exempt` after a form feed in a comment is ignored, and five offenders behind a translator's own prefix list every sender there.

### What else I tried, with no bug found

All of it was on the built server.

- **Answers.** 600 random files against a model written for this review. All 15,000 lookups agreed in code and text, and so did the skipped lines' numbers and counts. The files had all three IPv4 forms, IPv6, the test addresses, 300 days of history, future dates, repeats, exemptions, overlapping delistings, relapses and listed networks.
- **Odd text.** The years 0000 and 9999, leading zeros, a zone id, NUL, a no-break space, `#` in a field, stray CRs and byte order marks.
- **Reloads.** A file that's removed, emptied, replaced just after startup or reached through a swapped link, and a stop during a reload.
- **Datagrams.** Empty and oversized ones, the server's own reply, EDNS cookies, upper case, and 50,000 damaged queries. A query signed with TSIG gets FORMERR.
- **Size.** Two 128 MiB files, one about a single relapsed address and one with 2.7 million offenders. Each loaded in under 4 seconds. Over seven reloads, no lookup waited over about 0.1 seconds, and memory didn't creep up. It peaked at 1.9 GB, where README.md says about 1.5.

I read the code for midnight, but didn't run the server across one.
