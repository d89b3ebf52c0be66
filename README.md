# Mail Sender Blocklist

This is a DNS blocklist server (RFC 5782) on UDP. A postmaster keeps a file of dated complaints about IPv4 and IPv6 senders, and mail servers ask it whether a sender is listed. Listings expire by themselves, and each one can explain its evidence.

## Running it

From the top of the project, build the server, give it two complaints and start it:

```sh
stet build
today=$(date -u +%F)
cat > tmp/records.txt <<END
complaint case-1 $today 192.0.2.7 spam
complaint case-2 $today 192.0.2.7 spamtrap
END
tmp/main --listen 127.0.0.1:5300 --zone bl.example.org --records tmp/records.txt &
sleep 1
```

To look up a sender, ask about its reversed address under the zone. Any DNS client will do, such as `dig -p 5300 @127.0.0.1 7.2.0.192.bl.example.org TXT`. This one needs only Python, and asks for the A record and then the TXT record:

```sh
python3 - <<'END'
import socket
name = b"".join(bytes([len(label)]) + label for label in b"7.2.0.192.bl.example.org.".split(b"."))
with socket.socket(type=socket.SOCK_DGRAM) as client:
    client.settimeout(5)
    for record_type in 1, 16:
        query = bytes([0, 1, 0, 0, 0, 1, 0, 0, 0, 0, 0, 0]) + name + bytes([0, record_type, 0, 1])
        client.sendto(query, ("127.0.0.1", 5300))
        answer = client.recv(512)[len(query) + 12:]
        print(socket.inet_ntoa(answer) if record_type == 1 else answer[1:].decode())
END
kill $!
```

It prints the sender's code and the explanation, with the date two days from now in place of `YYYY-MM-DD`. An address that isn't listed has no records.

    127.0.0.3
    spamtrap: 2 complaints (weight 1100, threshold 1000); expected to expire on YYYY-MM-DD

In real use, point a resolver's stub zone at the port, and keep the port behind that resolver or a firewall. The server has no rate limit, and a UDP sender can be forged.

## What gets listed

| Category | A record | A fresh complaint's weight |
|-|-|-:|
| `spam` | 127.0.0.2 | 400 |
| `spamtrap` | 127.0.0.3 | 700 |
| `phishing` | 127.0.0.4 | 1500 |
| `malware` | 127.0.0.5 | 2000 |
| listed only with its network | 127.0.0.10 | |

- **An address** is listed while its complaints weigh 1000 or more. Its category is the one that weighs most.
- **A complaint** loses weight in a straight line, to nothing after 14 days. Days are in UTC.
- **A repeat offender's** complaint lasts 7 days longer for each of the 180 days before it on which that address drew a complaint, up to 84 days in all.
- **A network** (an IPv4 /24 or an IPv6 /64) is listed while at least 5 separate addresses in it are listed for their own complaints.
- **An exempt address** is never listed, and doesn't count against its network.

An IPv4 sender has three forms: 192.0.2.1, the mapped ::ffff:192.0.2.1 and NAT64's 64:ff9b::192.0.2.1. They're one address, both in the file and in lookups, and its network is the IPv4 /24. So `exempt 64:ff9b::/96` exempts all of IPv4.

## Keeping the file

There are three kinds of line. A network can also be a single address, and a word that starts with `#` begins a comment.

    complaint case-1 2027-01-05 192.0.2.7 spam  # complaint ID DATE ADDRESS CATEGORY
    exempt 198.51.100.0/28                      # exempt NETWORK
    delist 2027-01-06 192.0.2.7                 # delist DATE NETWORK

The server checks the file every 2 seconds, and logs `reload: done` on standard error when it takes up a change. SIGHUP has the file read at once. Resolvers may keep an old answer for 5 minutes, but not past midnight UTC.

**Append whole lines, each in one write, or else rename a new file over the old one.** Either is read at the next check. After a rename, pause any appends until the log says that the reload is done. Any other edit waits until the file is the same at two checks in a row, and is risky, since a writer that pauses or dies just after a line's end can lose the exemptions that follow. An edit in place that keeps the file's size and time needs SIGHUP.

### Handling a removal request

When a sender has been cleaned up, leave its complaints in the file, and add a `delist` line with the date of the cleanup. If the abuse may go on today, date the line yesterday.

- **Its complaints dated on or before that day are set aside,** even those that you add later. They add no weight and no explanation counts them, but they still make later complaints last longer.
- **It relapses** on the first day that its later complaints weigh 1000 or more by themselves. From then on nothing is set aside, even once those have faded. The explanation says `relapsed` and gives that day, for as long as one of the old complaints counts.
- **Only the latest delisting applies,** of those that cover the address and are dated today or earlier, however narrow or wide. So to give another chance, add a line with a later date.
- **It isn't an exemption.** The address stops counting against its network, but it's still listed with that network while 5 others there are offenders.

You can delete a `delist` line 84 days after its date, or once the date of a later one that covers all its addresses has come. Deleting it sooner may list the sender again.

### Mistakes in the file

**A complaint with a bad id, date, address or category is skipped,** and the rest of the file is used. Each time that the file is taken up, the log names the first ten such lines, and counts them all:

    skipped line 2: the category must be spam, spamtrap, phishing or malware
    skipped complaint lines: 1

**A complaint or a delisting that's dated in the future** plays no part until its date, when it can move an expiry. That date may be a typing mistake, so the log warns of it:

    future-dated complaints: 2; the latest is 2072-01-06, on line 3

**Anything worse gets the file refused.** The log says why, and the server keeps the last good file, or at startup exits with 2. A file is refused in these cases:

- It's empty. To clear the list, leave a comment in it.
- Its last line doesn't end with LF, so it may have been cut short.
- A line has too few or too many words, an unknown first word or a lone CR, an `exempt` or `delist` line is bad, or two different complaints that aren't skipped share an id.
- It's a reload in which newly skipped lines would empty the list, as when a script spoils every date. Mend or delete the new bad lines, or else the file waits until the list in use has run out.

[NOTES.md](NOTES.md) has the fine points.

## Size and speed

The file may be up to 128 MiB, which is about 3 million complaints. That takes about 2 seconds to load, and up to about 2 GB of memory during a reload. Every reload reads the whole file, and lookups go on meanwhile. One that has millions of different skipped lines, and would empty the list, takes about 5 seconds more.

The first lookup after midnight UTC works out the day's listings, which at that size takes about 2 seconds. Other lookups wait for it, and so does a request to stop.

100,000 delistings add little to those times, but a file can be made slow by using every IPv6 prefix length, with a /64 for each complaint. The largest then takes about 10 seconds with such delistings, and about 20 with a million such exemptions, both to load and at midnight. One with both exemptions and delistings at every prefix length held a lookup for 32 seconds at midnight.

## What's proved

The proofs run from the file's text to the bytes of a reply, for any bytes. **They don't say that a file is taken up,** and until it is, its exemptions and delistings don't apply. They assume that the clock is before the year 9999, which is checked each time that it's read, and they don't cover running out of memory or time.

This is what's proved of each rule in NOTES.md, by its number:

1. **Exemptions.** An address that an `exempt` line covers is never listed, in any of its forms. The reply to a query about it has no answer, of any type.
2. **Neighbors.** If all the complaints in a network are about one address, no other address in it is listed, apart from the test entry 127.0.0.2.
3. **Loading twice.** The loaded records are just those on the file's lines that aren't skipped. Repeating or reordering the lines gives the same records, with each complaint kept once for its id.
4. **Counts.** A TXT record gives the exact number of complaints that add to an offender's weight. For a network, it gives the number of offenders and the sum of their counts.
5. **Expiry.** With the same records, an address is listed on every day before the date in its TXT record, and on none from then on, until a future complaint's date comes. A future delisting can end the listing sooner, but never later. Complaints that are 84 days old list nobody.
6. **Repeat offenders.** On any day that some of a file's complaints would list an address, all of them together do, given the same delistings.
7. **Bad input.** Working out a reply or a list never causes a panic or an endless loop. Reading a file's lines fails just when two different complaints share an id, or a line is malformed and can't be skipped. Midnight keeps the loaded records.
8. **Future dates.** Taking out the lines that are dated after today changes neither who's listed, nor any count, weight, relapse or expiry. Nor does taking out delistings that are 84 days old. The warnings find future dates just when the file has some, with the right count, date and line.
9. **Second chances.** A delisted address isn't listed for its own complaints, or counted against its network, until it relapses. It's listed whenever its later complaints weigh 1000 or more, or would list a first offender, unless it's exempt or is 127.0.0.1. The delisting that applies, and the relapse in a TXT record, are the ones described above.
10. **No harm from a delisting.** Whoever is listed would also be listed without the delistings, and until the same date or a later one.
11. **Skipped lines.** A file that loads has the records that it would if its skipped lines were blank. The warning gives their exact number, and the first ten are found, each with its line number and first bad field.
12. **Stray bytes.** No byte that isn't UTF-8, in a comment or a complaint's four fields, makes reading the lines fail.
13. **Empty and cut files.** No list is loaded from a text that's all white space and byte order marks, or whose last byte isn't LF. Parsing refuses no other text whose lines are valid.
14. **Emptying the list.** This check never refuses a file whose skipped lines all have the words of ones skipped in the text in use.

These are proved too:

- Nobody is left out. Apart from exempt addresses, 127.0.0.1 and the test entry, an address is listed just when its complaints weigh 1000 or more, or those of 5 addresses in its network do, leaving out any that are set aside.
- An IPv4 address has the same listing in all three forms, and no other IPv6 address is read as IPv4.
- The reply to an ordinary A or TXT query about a listed address has its record, from the list in use, worked out for the date on the clock. The server sends nothing but replies to the datagrams that it gets, and each fits in 512 bytes.
- Every list that a reload puts in use comes from the whole of a text that it read, and the text in use has just that list's records. An edit that isn't known to be finished is only taken up if it begins with the text in use. A reload only warns of a list that it has put in use.

## What's only tested

- Reading the file from the disk, when it's read again, putting its list in use, and keeping the last good one are only tested. That includes giving rule 14's check the text in use, and refusing a reload by it.
- So are the line and message that a refusal gives, and writing each file's warnings to the log, once and in order, with a delisting in several forms counted as one.
- So are an offender's category, and that future lines and old delistings don't change it. The proofs take each category's weight and every A record's code from the program itself.
- So are the options, starting and stopping, taking each datagram from the socket, and sending every reply.
- So is the rest of a reply: its id, its copy of the question, its SOA and EDNS records, and which error or empty answer it gives. The TTL is proved to end by midnight, but writing it into the reply is only tested.

src/answers.tests compares replies with a slow model of the rules, and src/scenes runs the whole server on a simulated network and clock. test/run.py runs the built server with the largest files, many clients, damaged queries and changes during a load. To check everything, run `stet prove --thorough` and then `stet test --thorough --scripts`.
