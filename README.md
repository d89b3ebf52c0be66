# Mail Sender Blocklist

A DNS blocklist server (RFC 5782) on UDP, for IPv4 and IPv6 senders. It turns a postmaster's file of dated complaints into listings, which expire by themselves.

## Running it

    stet build
    today=$(date -u +%F)
    cat > tmp/records.txt <<END
    # complaint ID DATE ADDRESS CATEGORY
    complaint case-1 $today 192.0.2.7 spam
    complaint case-2 $today 192.0.2.7 spamtrap
    # exempt ADDRESS, or exempt NETWORK
    exempt 198.51.100.0/28  # our own relays
    END
    tmp/main --listen 127.0.0.1:5300 --zone bl.example.org --records tmp/records.txt

Point a resolver's stub zone, or any DNS client, at that port. `7.2.0.192.bl.example.org` then has the A record `127.0.0.3`, and a TXT record such as:

    spamtrap: 2 complaints (weight 1100, threshold 1000); expected to expire on 2027-01-08

An address that isn't listed has no records.

A comment begins at a word that starts with `#`, and runs to the next LF. It goes on past any form feed or Unicode line separator, even if your editor shows that as a new line.

The server takes up a changed file within a few seconds, or on SIGHUP. **Replace the file by renaming a new one over it,** since a half-written one could lack some exemptions. If any line is malformed, the server logs it and keeps the last good file, or at startup exits with 2. It also logs and keeps the last good file if the new one changes while it's loading, so leave more time between changes than a load takes (see Size).

Keep the port behind a resolver or a firewall. It has no rate limit, and a UDP sender can be forged.

## What gets listed

| Category | A record | A fresh complaint's weight |
|-|-|-:|
| `spam` | 127.0.0.2 | 400 |
| `spamtrap` | 127.0.0.3 | 700 |
| `phishing` | 127.0.0.4 | 1500 |
| `malware` | 127.0.0.5 | 2000 |
| listed only with its network | 127.0.0.10 | |

- **An address** is listed while its complaints weigh 1000 or more. Its category is the one that weighs most.
- **A complaint** loses weight in a straight line, to nothing after 14 days. Days are in UTC.
- **A repeat offender's** complaint lasts 7 days longer for each of the 180 days before it on which that address drew a complaint, up to 84 days in all.
- **A network** (an IPv4 /24 or an IPv6 /64) is listed while at least 5 separate addresses in it are listed for their own complaints.
- **An exempt address** is never listed, and doesn't count against its network.

### Complaints dated in the future

A file with such complaints still loads. Each plays no part in a listing or its expiry until its date, so **an expiry can move later** when that date comes. With `malware` complaints dated January 6 and 7, the TXT record says January 14 on the 6th, and January 19 from the 7th.

The date may be a typing mistake. So each time that the server takes up such a file, at startup or on a reload, it writes one line on standard error:

    future-dated complaints: 2; the latest is 2072-01-06, on line 3

That counts the separate complaints dated after the day of the load, in UTC, including those about exempt addresses. The line is the first that has a complaint of the latest date.

### IPv4 senders on IPv6

192.0.2.1, the mapped ::ffff:192.0.2.1 and NAT64's 64:ff9b::192.0.2.1 are three forms of one address, in complaints, exemptions and lookups. They share one history and get the same A and TXT records, and their network is the IPv4 /24.

An exempt network inside ::ffff:0:0/96 or 64:ff9b::/96 is the matching IPv4 network. So **`exempt 64:ff9b::/96` exempts all of IPv4,** in every form, including the test entry 127.0.0.2. A wider network, such as 64:ff9b::/64 or ::/0, covers no IPv4 address in any form.

**Every other prefix is ordinary IPv6,** including 64:ff9b:1::/48 and a translator's own. Behind one of those, an IPv4 exemption doesn't apply, and five unrelated offenders in one /64 list every sender in it.

## What's proved, and what's tested

The proofs run from the file's text to the bytes of a reply. These are the rules in NOTES.md, by number:

1. **Exemptions.** An address that an `exempt` line covers is never listed, in any of its forms, even in a listed network. The reply to a query about it has no answer, of any type.
2. **Neighbors.** If all the complaints in a network are about one address, in whatever forms, no other address in it is listed, apart from the test entry 127.0.0.2.
3. **Loading twice.** The loaded complaints and exemptions are just those on the file's lines. Repeating the whole file, or repeating or reordering its lines, gives the same records. Each complaint is kept once for its id, and is the same whichever form its address has.
4. **Counts.** A TXT record gives the exact number of complaints that add to an offender's weight. For a network, it gives the number of offenders and the sum of their counts.
5. **Expiry.** With the same records, an address is listed on every day before the date in its TXT record, and on none from then on. That stops at the date of any complaint that's still in the future, which is new evidence. Complaints that are 84 days old list nobody.
6. **Repeat offenders.** On any day that some of a file's complaints would list an address, all of them together do. So earlier complaints never get it let off sooner.
7. **Bad input.** Every datagram is answered or ignored, and every file's text is loaded or refused, with no panic and no endless loop. Every reply fits in 512 bytes. Text is refused just when it has a malformed line or a reused id. A new date keeps the loaded records.
8. **Future dates.** Taking out the complaints that are dated after today changes neither who's listed, nor any count, weight or expiry. That it changes no category is only tested.

It's also proved that nobody is left out. Apart from exempt addresses, 127.0.0.1 and the test entry, an address is listed just when its complaints weigh 1000 or more, or those of 5 addresses in its /24 or /64 do. The reply to a well-formed A or TXT query about a listed address has its record, from the list that's in use, worked out for the date on the clock. The server sends nothing but replies to the datagrams that it gets.

An IPv4 address is proved to have the same listing in all three forms, and no other IPv6 address is read as IPv4. For the warning of future dates, it's proved that they're found just when the file has some, with the right count, date and line, and that a reload only warns of a list that it has put in use.

The proofs assume that the clock is before the year 9999, which is checked each time that it's read. They don't cover running out of memory or time.

Only tested:
- Reading the file from the disk, putting its list in use, reloading it, and keeping the last good one. This is the part of rule 7 that says a bad file doesn't empty the list.
- The warning's wording, and that it's written once for each file that's taken up.
- Starting and stopping, reading the options, and that every reply is sent.
- Choosing an offender's category, and each category's code and weight. The proofs take the weights from the same table as the code does.
- The rest of a reply: its id, its copy of the question, its SOA and EDNS records, and which error or empty answer it gives. The TTL is proved to end by midnight, but writing it into the reply is only tested.

Replies are also compared with a slow model of the rules above, over IPv4 in all three forms, IPv6, six networks, exempt networks and later days. test/run.py runs the built server on the largest file, with many clients and damaged queries, and signals it while it starts.

## Size

The file may be up to 128 MiB, which is about 3 million complaints. That takes about 2 seconds to load, and about 1.5 GB of memory during a reload. Lookups go on during a reload. The first one after midnight UTC works out the day's listings, which at that size takes about 2 seconds. Other lookups wait for it, and so does a request to stop. A file that's made to be slow, with a million exemptions, every IPv6 prefix length and a /64 for each complaint, takes about 20 seconds, both to load and at midnight.
