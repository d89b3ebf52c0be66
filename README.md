# Mail Sender Blocklist

A DNS blocklist server (RFC 5782) on UDP, for IPv4 and IPv6 senders. It turns a postmaster's file of dated complaints into listings, which expire by themselves.

## Running it

    stet build
    today=$(date -u +%F)
    cat > tmp/records.txt <<END
    # complaint ID DATE ADDRESS CATEGORY
    complaint case-1 $today 192.0.2.7 spam
    complaint case-2 $today 192.0.2.7 spamtrap
    # exempt ADDRESS, or exempt NETWORK
    exempt 198.51.100.0/28  # our own relays
    END
    tmp/main --listen 127.0.0.1:5300 --zone bl.example.org --records tmp/records.txt

Point a resolver's stub zone, or any DNS client, at that port. `7.2.0.192.bl.example.org` then has the A record `127.0.0.3`, and a TXT record such as:

    spamtrap: 2 complaints (weight 1100, threshold 1000); expected to expire on 2027-01-08

An address that isn't listed has no records.

The server takes up a changed file within a few seconds, or on SIGHUP. **Replace the file by renaming a new one over it,** since a half-written one could lack some exemptions. If any line is malformed, the server logs it and keeps the last good file, or at startup exits with 2.

Keep the port behind a resolver or a firewall. It has no rate limit, and a UDP sender can be forged.

## What gets listed

| Category | A record | A fresh complaint's weight |
|-|-|-:|
| `spam` | 127.0.0.2 | 400 |
| `spamtrap` | 127.0.0.3 | 700 |
| `phishing` | 127.0.0.4 | 1500 |
| `malware` | 127.0.0.5 | 2000 |
| listed only with its network | 127.0.0.10 | |

- **An address** is listed while its complaints weigh 1000 or more. Its category is the one that weighs most.
- **A complaint** loses weight in a straight line, to nothing after 14 days. Days are in UTC.
- **A repeat offender's** complaint lasts 7 days longer for each of the 180 days before it on which that address drew a complaint, up to 84 days in all.
- **A network** (an IPv4 /24 or an IPv6 /64) is listed while at least 5 separate addresses in it are listed for their own complaints.
- **An exempt address** is never listed, and doesn't count against its network.

## What's proved, and what's tested

Proved, about the listing that a lookup finds:
- An address that a loaded exemption covers is never listed, even in a listed network. No later line undoes an exemption.
- If all the complaints in a network are about one address, no other address in it is listed, apart from the test entry 127.0.0.2. A listed network has at least 5 separate offenders, none of them exempt.
- Adding a complaint whose id is already loaded changes nothing.
- An offender's complaints weigh at least 1000, and its count is exactly the number that add to that weight. A network's count is the sum of its offenders' counts.
- An offender's own expiry is the first day on which its complaints so far weigh too little, at most 84 days after the last of them. A network's is the first day on which fewer than 5 of its offenders are left.
- A repeat offender's complaint never weighs less than a first offender's.

Only tested:
- Reading the file's text, DNS messages and names, and reloading.
- That every address and network that should be listed is, how wide a network is, and choosing the category.
- Wording the explanation, which for an offender in a listed network gives the later of the two expiries.

Codes and explanations are also compared with a slow model of the rules above. test/run.py runs the built server on the largest file, with many clients and damaged queries.

## Size

The file may be up to 128 MiB, which is about 3 million complaints. That takes about 2 seconds to load, and about 1.5 GB of memory during a reload. Lookups go on during a reload. The first one after midnight UTC works out the day's listings, and others wait for it, which at that size takes just over a second.
