# Mail Sender Blocklist

A DNS blocklist server (RFC 5782) on UDP, for IPv4 and IPv6 senders. It turns a postmaster's file of dated complaints into listings, which expire by themselves.

## Running it

    stet build
    today=$(date -u +%F)
    cat > tmp/records.txt <<END
    # complaint ID DATE ADDRESS CATEGORY
    complaint case-1 $today 192.0.2.7 spam
    complaint case-2 $today 192.0.2.7 spamtrap
    # exempt ADDRESS, or exempt NETWORK
    exempt 198.51.100.0/28  # our own relays
    # delist DATE ADDRESS, or delist DATE NETWORK
    delist $today 203.0.113.9  # cleaned up
    END
    tmp/main --listen 127.0.0.1:5300 --zone bl.example.org --records tmp/records.txt

Point a resolver's stub zone, or any DNS client, at that port. `7.2.0.192.bl.example.org` then has the A record `127.0.0.3`, and a TXT record such as:

    spamtrap: 2 complaints (weight 1100, threshold 1000); expected to expire on 2027-01-08

An address that isn't listed has no records.

A comment begins at a word that starts with `#`, and runs to the next LF. It goes on past any form feed or Unicode line separator, even if your editor shows that as a new line.

Keep the port behind a resolver or a firewall. It has no rate limit, and a UDP sender can be forged.

## Which files are taken up

The server checks its file every 2 seconds. **Append whole lines to it, or else rename a new file over it,** since one that's half rewritten could lack some exemptions.

- **A renamed file** is read at the next check, and SIGHUP has any file read at once.
- **A file that has only grown,** so that it begins with the whole text of the one in use, is also read at the next check. It's taken up even if the appends go on while it loads. A rewrite that begins with that text can't be told from an append.
- **Any other edit in place** waits until the file is the same at two checks in a row, and so does anything that's appended after it. If five checks in a row find a change, that's logged.
- **A load is thrown away if the file changes during it,** unless the file had only grown. So one that's replaced more often than it takes to load is never taken up. After replacing a file, pause the appends until the log says `reload: done`.

**A refused file** is logged. The server keeps the last good file, or at startup exits with 2. A file is refused if:

- **It's empty,** or has nothing but white space and byte order marks, however it ends. To clear the list, leave a comment in it.
- **Its last byte isn't LF,** whatever its last line holds. That line is named, with `the last line must end with LF; the file may be cut short`. A mistake that refuses an earlier line is named instead, and a lone CR inside the line keeps its own message. **A cut just after an LF can't be seen,** so a writer that pauses or dies there can still lose exemptions. Append each line in one write, since a script that flushes in the middle of lines can leave the file cut at every check.
- **A line is malformed,** unless it's a complaint with a bad field, which is skipped. A reload is also refused if newly skipped lines would empty the list. See Skipped lines for both.

## What gets listed

| Category | A record | A fresh complaint's weight |
|-|-|-:|
| `spam` | 127.0.0.2 | 400 |
| `spamtrap` | 127.0.0.3 | 700 |
| `phishing` | 127.0.0.4 | 1500 |
| `malware` | 127.0.0.5 | 2000 |
| listed only with its network | 127.0.0.10 | |

- **An address** is listed while its complaints weigh 1000 or more. Its category is the one that weighs most.
- **A complaint** loses weight in a straight line, to nothing after 14 days. Days are in UTC.
- **A repeat offender's** complaint lasts 7 days longer for each of the 180 days before it on which that address drew a complaint, up to 84 days in all.
- **A network** (an IPv4 /24 or an IPv6 /64) is listed while at least 5 separate addresses in it are listed for their own complaints.
- **An exempt address** is never listed, and doesn't count against its network.

### Handling a removal request

When a sender has been cleaned up, give it a second chance. Leave its complaints in the file, and add a line with the date of the cleanup:

    delist 2027-01-06 192.0.2.7      # request 4711
    delist 2027-01-06 2001:db8::/48  # a network is written as in an exemption

Once the file is taken up, look up the address's TXT record. Resolvers may keep the old answer for 5 minutes.

- **Its complaints dated on or before that day are set aside,** even those that you add later. They add no weight and no explanation counts them, but they still make later complaints last longer. If the abuse may go on today, date the line yesterday.
- **It relapses** on the first day that its later complaints weigh 1000 or more by themselves. From then on nothing is set aside, even once those have faded. Each address in a delisted network relapses on its own.
- **Only the latest delisting applies,** of those that cover the address and are dated today or earlier, however narrow or wide. So to give another chance after a relapse, add a line with a later date.
- **It isn't an exemption.** An address that's no longer listed for its own complaints doesn't count against its network, but it's still listed with that network (127.0.0.10) while 5 others there are offenders.

While a relapsed address is listed, and a complaint that had been set aside still counts, its TXT record gives the day of the relapse:

    malware: 2 complaints (weight 3857, threshold 1000); relapsed 2027-01-06; expected to expire on 2027-01-18

**A `delist` line can be deleted 84 days after its date,** when all the complaints that it set aside have run out. So one dated January 6, 2027 can go on March 31. It can go sooner if a later delisting covers all its addresses, and that one's date has come. Deleting it before then may list the sender again.

### Skipped lines

A line of the form `complaint ID DATE ADDRESS CATEGORY` is **skipped if its id, date, address or category is bad,** at startup and on a reload. The file is taken up, and gives the answers that it would if that line were blank. So a skipped line doesn't use up its id, lengthen a lifetime or count as future-dated.

Each time that the server takes up such a file, it writes the first ten on standard error, each with the reason for its first bad field, and then the number of them all. A repeated line counts each time. These come before any warning of future dates:

    skipped line 2: the category must be spam, spamtrap, phishing or malware
    skipped line 5: the date must be a real one, written as YYYY-MM-DD
    skipped complaint lines: 2

**A byte that isn't UTF-8** makes a date, an address or a category bad, for the usual reason. It's also the only thing that makes an id bad, with `the id must be UTF-8 text`. In a comment it's ignored, and anywhere else it's that line's usual mistake. No other encoding is decoded, so a UTF-16 file is refused.

**Every other mistake refuses the file:** too few or too many words, an unknown first word, a bad `exempt` or `delist` line, a lone CR, a last line with no LF, or one id on two different complaints that aren't skipped. The message names the first line with such a mistake, and no line is logged as skipped.

**A newly skipped line can't empty a running server's list,** as it would if a script spoiled every date. A line is newly skipped if its five words aren't those of any line that's skipped in the file in use. Its place, spacing and comment don't matter. A reload is refused if the file has such a line and lists nobody, while the list in use has somebody, and still would with the new file's exemptions and delistings. The test entry doesn't count. The log gives the first bad line, new or not, and the number of them all. Mend or delete the new ones, or else the file waits until the list in use has run out.

So a line that's already being skipped never holds back a reload. And there's no such refusal at startup, or when somebody is still listed, or when the new exemptions and delistings free everyone on the old list. Then only the log shows what skipping has lost.

### Lines dated in the future

A file with such complaints or delistings still loads. Each plays no part in a listing or its expiry until its date. When that date comes, **an expiry can move later** for a complaint, or **earlier** for a delisting. With `malware` complaints dated January 6 and 7, the TXT record says January 14 on the 6th, and January 19 from the 7th.

The date may be a typing mistake. So each time that the server takes up such a file, at startup or on a reload, it writes one line on standard error for each kind that the file has, in this order:

    future-dated complaints: 2; the latest is 2072-01-06, on line 3
    future-dated delistings: 1; the latest is 2027-02-01, on line 8

Those count the separate complaints and delistings dated after the day of the load, in UTC, including those about exempt addresses. Delistings with the same date and network, in whatever form, count as one. The line is the first of that kind with the latest date.

### IPv4 senders on IPv6

192.0.2.1, the mapped ::ffff:192.0.2.1 and NAT64's 64:ff9b::192.0.2.1 are three forms of one address, in complaints, exemptions, delistings and lookups. They share one history and get the same A and TXT records, and their network is the IPv4 /24.

An exempt network inside ::ffff:0:0/96 or 64:ff9b::/96 is the matching IPv4 network. So **`exempt 64:ff9b::/96` exempts all of IPv4,** in every form, including the test entry 127.0.0.2. A wider network, such as 64:ff9b::/64 or ::/0, covers no IPv4 address in any form. A delisted network covers the same addresses as an exempt one, but the test entry stays listed.

**Every other prefix is ordinary IPv6,** including 64:ff9b:1::/48 and a translator's own. Behind one of those, an IPv4 exemption doesn't apply, and five unrelated offenders in one /64 list every sender in it.

## What's proved, and what's tested

The proofs run from the file's text to the bytes of a reply. **They don't say that a file is taken up.** One that's too large is refused before its lines are read. A reload can also be refused afterwards, as when it has a newly skipped line and would empty the list. Until a file is taken up, its exemptions and delistings don't apply.

These are the rules in NOTES.md, by number:

1. **Exemptions.** An address that an `exempt` line covers is never listed, in any of its forms, even in a listed network. The reply to a query about it has no answer, of any type.
2. **Neighbors.** If all the complaints in a network are about one address, in whatever forms, no other address in it is listed, apart from the test entry 127.0.0.2.
3. **Loading twice.** The loaded complaints, exemptions and delistings are just those on the file's lines that aren't skipped. Repeating the whole file, or repeating or reordering its lines, gives the same records. Each complaint is kept once for its id, and is the same whichever form its address has.
4. **Counts.** A TXT record gives the exact number of complaints that add to an offender's weight. For a network, it gives the number of offenders and the sum of their counts.
5. **Expiry.** With the same records, an address is listed on every day before the date in its TXT record, and on none from then on. That stops at the date of any complaint that's still in the future, which is new evidence. A future delisting can end the listing sooner, but never later. Complaints that are 84 days old list nobody.
6. **Repeat offenders.** On any day that some of a file's complaints would list an address, all of them together do, given the same delistings. So earlier complaints never get it let off sooner.
7. **Bad input.** Working out a reply or a list never causes a panic or an endless loop, whatever the datagram or the text. Every reply fits in 512 bytes. Reading a file's lines fails just when two different complaints share an id, or a line is malformed and can't be skipped. Midnight keeps the loaded records.
8. **Future dates.** Taking out the complaints or delistings that are dated after today changes neither who's listed, nor any count, weight, relapse or expiry. Nor does taking out delistings that are 84 days old. That neither changes a category is only tested.
9. **Second chances.** From a delisting's date, an address that it covers isn't listed for its own complaints, or counted against its network, until its later complaints have weighed 1000 or more by themselves. It's listed whenever they do, unless it's exempt or is 127.0.0.1. That includes any day on which they would list a first offender.
10. **No harm from a delisting.** Whoever is listed would also be listed without the delistings, and until the same date or a later one.
11. **Skipped lines.** A file that loads has the same complaints, exemptions and delistings as it would if its skipped lines were blank. Rules 1 to 10 go by those alone, so no listing or count rests on a skipped line. The warning of skipped lines gives the exact number of complaint lines with a bad field. The first ten are found, each with its line number and first bad field. A reload that's refused gives no such warning.
12. **Stray bytes.** All of these hold for any bytes, UTF-8 or not. No such byte in a comment or a complaint's four fields makes reading the lines fail.
13. **Empty and cut files.** No list is loaded from a text that's all white space and byte order marks, or whose last byte isn't LF. Every list that a reload puts in use comes from the whole of a text that it read. Parsing refuses no other text whose lines are valid.
14. **Emptying the list.** The check against emptying the list never refuses a file whose skipped lines all have the words of ones skipped in the text in use. Keeping that text up to date is only tested, and so is the refusal of a newly skipped line.

It's also proved that nobody is left out. Apart from exempt addresses, 127.0.0.1 and the test entry, an address is listed just when its complaints weigh 1000 or more, or those of 5 addresses in its /24 or /64 do, leaving out any that are set aside. The reply to an ordinary A or TXT query about a listed address has its record, from the list that's in use, worked out for the date on the clock. An ordinary query has one question and no other record but EDNS, so one that's signed with TSIG gets an error. The server sends nothing but replies to the datagrams that it gets.

The delisting that applies to an address is proved to be the latest that covers it, on the file's lines dated today or earlier. A TXT record gives a relapse just when it counts a complaint from on or before that date, and gives the first day on which the later ones weighed enough.

An IPv4 address is proved to have the same listing in all three forms, and no other IPv6 address is read as IPv4. For the warnings of future dates, it's proved that they're found just when the file has some, with the right count, date and line, and that a reload only warns of a list that it has put in use.

The proofs assume that the clock is before the year 9999, which is checked each time that it's read. They don't cover running out of memory or time.

Only tested:
- When the file is read again, and that a growing one is taken up. It's proved that an edit which isn't known to be finished is only taken up if it begins with the text in use.
- Which line and message a refusal gives.
- Reading the file from the disk, putting its list in use, reloading it, and keeping the last good one, including when skipping would empty the list.
- That each file that's taken up gets its warnings, once and in order. Writing the first ten skipped lines and the future dates to the log, and counting a delisting that's written in several forms as one.
- Starting and stopping, reading the options, taking each datagram from the socket, and that every reply is sent.
- Choosing an offender's category, each category's weight, and which code an A record has, including a network's 127.0.0.10. The proofs take the weights and codes from the program itself.
- The rest of a reply: its id, its copy of the question, its SOA and EDNS records, and which error or empty answer it gives. The TTL is proved to end by midnight, but writing it into the reply is only tested.

Replies are also compared with a slow model of the rules above, over IPv4 in all three forms, IPv6, six networks, exempt networks, overlapping delistings, skipped lines and later days. test/run.py runs the built server on the largest file, with many clients and damaged queries, and signals it while it starts. It also runs one with 100,000 delistings, under the longest zone, one with 7 million skipped lines, one that's emptied during the first load, and one that's appended to while it loads.

## Size

The file may be up to 128 MiB, which is about 3 million complaints. That takes about 2 seconds to load, and up to about 2 GB of memory during a reload, including the text in use, which is kept. A growing file is loaded in full each time. A reload that has millions of different skipped lines, and would empty the list, takes about 5 seconds more to compare them. Lookups go on during a reload. The first one after midnight UTC works out the day's listings, which at that size takes about 2 seconds. Other lookups wait for it, and so does a request to stop. A file that's made to be slow, with a million exemptions, every IPv6 prefix length and a /64 for each complaint, takes about 20 seconds, both to load and at midnight.

100,000 delistings add little to those times, unless they use many prefix lengths. With every IPv6 length and a /64 for each complaint, the largest file takes about 10 seconds.
