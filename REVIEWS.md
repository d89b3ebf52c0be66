# Reviews

## 2027-01-06, of 45e9556

Two bugs, both in whether a file with a bad complaint field is taken up. D is today.

### Bug 1: a bad field that isn't UTF-8 holds back the whole file

**Input.** A script copies an unknown category from a Latin-1 abuse report:

    D=$(date -u +%F)
    printf "complaint a $D 192.0.2.7 malware\ncomplaint b $D 192.0.2.8 hame\347onnage\n" > tmp/records.txt

**Right answer.** The server starts, logs line 2 as skipped for its category, and lists 192.0.2.7. README.md and the ticket say that a complaint with a bad date, address or category is skipped, and neither has encoding among the mistakes that refuse a file. The same word in UTF-8 is skipped.

**What it did.** It exited with 2, saying of the file only that `it isn't UTF-8 text`. No line is named, in a file that may have millions. On a reload it kept the old file, so 192.0.2.7 stayed listed after `exempt 192.0.2.7` was added. Such a byte in the date (`06-f\351vr-2027`) or the address (`m\374ller.example`) also stops it from starting, as does one in an id or a comment.

### Bug 2: a harmless skipped line holds back a file that clears the list on purpose

**Input.** The server is running on this file, and has skipped line 3:

    complaint a D 192.0.2.7 malware
    complaint b D 192.0.2.8 malware
    complaint z 2027-02-30 203.0.113.9 spam

Complaint `a` turns out to be false, so the postmaster deletes it, and also adds `exempt 192.0.2.8`.

**Right answer.** Neither address is listed. The ticket says that the file is taken up, with the answers that it would give if the bad line were blank. Rule 7 doesn't call for a refusal, since skipping isn't what empties the list: with that line blank, or with its date mended, the reload succeeds and lists nobody.

**What it did.** It refused the reload, even on SIGHUP, with `without its bad complaint lines (1), the file would empty the list`. Both the exempt address and the one with no complaint still got 127.0.0.5, with an expiry of D+8. A restart on that same file listed neither. Correcting the last listed sender's category from `malware` to `spam` is refused too.

README.md's wording of the refusal takes in this case, but the reason that it and NOTES.md give doesn't. It only happens when an edit leaves nobody listed.

### For the owner to decide

These gaps are already named in README.md or NOTES.md. I saw each one, and each could hurt.

- **A half-written file can list an exempt address.** One that was written in place, and cut inside a category before its `exempt` line, was taken up with the cut line skipped. Should a bad last line with no LF refuse the file?
- **The protection against emptying the list is easy to get past.** With 1,000 of 1,001 dates spoiled, the reload freed 1,000 senders. With every date spoiled, the server starts with an empty list. Only the log shows either. Weigh this and bug 2 in answering the open question in NOTES.md.

Two that you've already settled still behave as README.md says: an `exempt` after a form feed in a comment is ignored, and five offenders behind a translator's own prefix list every sender there.

### What else I tried, with no bug found

All of it was on the built server.

- **Answers.** 600 random files against a model written for this review. All 15,000 lookups agreed in code and text, and so did the skipped lines' numbers and counts. The files had all three IPv4 forms, IPv6, the test addresses, 300 days of history, future dates, repeats, exemptions, overlapping delistings, relapses and listed networks.
- **Odd text.** The years 0000 and 9999, leading zeros, a zone id, NUL, a no-break space, `#` in a field, stray CRs and byte order marks.
- **Reloads.** A file that's removed, emptied, replaced just after startup or reached through a swapped link, and a stop during a reload.
- **Datagrams.** Empty and oversized ones, the server's own reply, EDNS cookies, upper case, and 50,000 damaged queries. A query signed with TSIG gets FORMERR.
- **Size.** Two 128 MiB files, one about a single relapsed address and one with 2.7 million offenders. Each loaded in under 4 seconds. Over seven reloads, no lookup waited over about 0.1 seconds, and memory didn't creep up. It peaked at 1.9 GB, where README.md says about 1.5.

I read the code for midnight, but didn't run the server across one.

## 2027-01-06, of c0832ca

The code is the same as in the review above, whose two bugs are still open. Two more, both in following the file while the server runs. Neither is a wrong answer from a file that was rightly taken up. Below, `D=$(date -u +%F)`.

### Bug 3: a file that's emptied during startup later empties the list, with no warning

**Input.** A failed export renames an empty file into place while the server is loading the good one:

    seq 2500000 | sed "s/.*/complaint & $D 192.0.2.7 malware/" > tmp/records.txt
    tmp/main --listen 127.0.0.1:5300 --zone bl.example --records tmp/records.txt &
    sleep 0.5; : > tmp/new; mv tmp/new tmp/records.txt
    sleep 10; kill -HUP $!

**Right answer.** 192.0.2.7 stays listed, and the log says that the file is empty. NOTES.md says that a file that becomes empty isn't taken up. That's what happens if it's emptied once the server is listening.

**What it did.** It listed 192.0.2.7 and logged nothing about the empty file. After SIGHUP the address wasn't listed, and the only log line was `reload: done`. Truncating the file in place does the same, and so does a second empty export instead of SIGHUP. The file has to be emptied during the first load, which here took about 2 seconds.

### Bug 4: a small file that's steadily appended to is never taken up

**Input.** The server has been running for a few seconds on `complaint a $D 192.0.2.7 malware`. The postmaster adds an exemption, while a script adds one complaint a second, as in a spam run:

    echo "exempt 192.0.2.7" >> tmp/records.txt
    for i in $(seq 90); do echo "complaint n$i $D 10.0.$i.1 malware" >> tmp/records.txt; sleep 1; done

**Right answer.** Within a few seconds, 192.0.2.7 isn't listed and 10.0.1.1 is. README.md promises that of a changed file. The only limit that it and NOTES.md put on the rate is to leave more time between changes than a load takes, and this 4 KB file loads in under 0.1 seconds.

**What it did.** After 90 seconds the exempt address was still listed, and 10.0.1.1 wasn't. It logged once that `a file keeps changing`, and took the file up only when the appends stopped. One append every 1.9 seconds holds it back too, and one every 3 seconds doesn't.

SIGHUP gets the file taken up, and so does renaming a new one over it each second. README.md does say to rename, but gives only half-written files as the reason.

### For the owner to decide

- **Skipping can still empty a running list, if the same edit delists whoever was on it.** The list had only 192.0.2.7, for `malware` dated D-2. The new file added `delist D-1 192.0.2.7`, and complaints dated D about it and 192.0.2.8, with every category spelled `Malware`. It was taken up and listed nobody, where the mended file lists both. The ticket and README.md's details allow this, but rule 7 doesn't. It belongs with the open question in NOTES.md.
- **A failed export can free everyone in two other ways.** A restart on an empty file lists nobody, with no warning. A reload takes up a file of just a newline or a byte order mark, though it does warn that the file shrank. Should those be refused?
- **A cut inside an exemption can widen it.** A file that ended in `exempt 192.0.0.0/2`, cut from `/24`, loaded with no warning and freed 192.0.2.7. That line isn't bad, so refusing only a bad last line with no LF, as asked above, wouldn't catch it.
- **The wait at midnight can be longer than README.md's 20 seconds.** With 400,000 exemptions and as many delistings, each using every IPv6 prefix length, and a /64 for each of 2.5 million complaints, a lookup waited 32 seconds. That file was made to be slow.

### What else I tried, with no bug found

All of it was on the built server. To change the date, I ran it under a small debugger that shifted its clock readings.

- **Midnight.** TTLs count down to it, and expiries, future complaints and future delistings take effect on it. I also tried a clock that's set back over it, a large reload across it, and a refused file that waits for the old list to run out.
- **Long runs.** Eight random files, each with every line twice, were served for 530 days in a row, past a leap day. All 38,160 lookups agreed in code and text with a new model, including about 4,300 each with a relapse and with a listed network. The networks included the first and last of each family.
- **Deployments.** Links into other folders, a swapped folder link, a Kubernetes-style mount, a folder that's renamed or made again, and an older file. A pipe, a folder, a looping link or one 128 MiB line in the file's place keeps the old list. A link to /dev/null clears it. An edit in place that keeps the size and the time needs SIGHUP.
- **DNS.** Go's resolver as the client, an IPv6 socket, partial and odd names, seven query types, EDNS padding to 4096 bytes and a later EDNS version.
- **Pressure.** A reload and a stop during a flood of queries, 3,000 SIGHUPs with the log unread or closed, a second server on the same port, and 1.5 million IPv6 addresses in patterns that might collide in a hash table.
