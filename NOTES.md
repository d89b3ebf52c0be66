# Notes

## Open questions
None.

## Rules that must always hold
1. An exempt address is never listed, even inside a listed network. For an IPv4 address, that holds in all three forms: plain, mapped and NAT64.
2. One address alone can never get its neighbors listed, even if it's written in several forms.
3. A complaint that's loaded twice counts once, even if its address is written in another form.
4. The explanation gives the exact number of complaints used.
5. A listing ends as the day in its explanation begins, in UTC, unless the evidence changes or a delisting's date comes. Nobody stays listed forever for old complaints.
6. A repeat offender is never let off sooner than a first offender with the same complaints and delistings.
7. No datagram or malformed file stops a running server, and no datagram or refused file changes its list.
8. A complaint or a delisting dated in the future changes no answer before its date.
9. A delisted address is never listed for its own complaints, or counted against its network, until those dated after its delisting weigh 1000 or more by themselves. Whenever they do, it's listed, unless it's exempt.
10. A delisting never gets anyone listed, or keeps anyone listed longer, than the same file without delistings would.
11. A file that's taken up gives the answers that it would if its skipped lines were blank, and the log gives their exact number.
12. No byte that isn't UTF-8, in a comment or a complaint's four fields, stops the other lines from being read.
13. A file that's empty, or cut inside a line, is never taken up, whenever it arrives.
14. A reload with a newly skipped line never empties the list, unless its exemptions and delistings would free everyone on the old list anyway. A line that's already being skipped never holds back a reload.

## Other rules
- An id is any word of UTF-8 text, and its case matters. The same report under two ids counts twice.
- A line ends with LF or CR LF. A CR in the middle of one is a mistake in the file, even on a line that would be skipped. A CR at the very end of the file counts as a cut between CR and LF.
- Any line may begin with a byte order mark, so files from a Windows editor can be joined.
- SIGHUP, or writing the file again, is a reload even if the text is the same, so it repeats any warning of skipped lines or future dates. The server's own second reading of an untouched file, just after it starts, doesn't. Nor is there a warning if the server can't listen.
- An exempt or delisted network can't have bits set after its prefix, as 192.0.2.1/24 does.
- A file that goes missing isn't taken up, and a pipe is only read at startup. A reload that fails is logged, and tried again at least once a minute.
- A file that has shrunk to less than half its size is taken up with a warning.
- In telling whether a file is empty, white space includes Unicode's, and characters of zero width such as U+200B.
- 127.0.0.1 is never listed. 127.0.0.2 is always listed as a test entry, unless it's exempt. Both hold in all three forms. A delisting sets aside complaints about 127.0.0.2 like any others, which only matters to its network.
- Each complaint's weight is rounded down. A tie between categories goes to the more serious one.
- A repeat offender who's only just over the threshold may be listed no longer than a first offender. A `spam` and a `spamtrap` complaint list an address for 2 days, with or without one earlier bad day.
- A complaint that has run out isn't counted in an explanation, though it can still make later ones last longer, or be the cause of a relapse. After 264 days it has no effect, and can be deleted.
- A relapse is worked out from the file that's in use. So deleting the complaints that caused one undoes it, and a complaint that's added late can move it to an earlier day.
- A network's explanation leaves out complaints about addresses that aren't listed on their own.
- An offender in a listed network keeps its own code, and its explanation gives both reasons.
- Resolvers may keep an answer for 5 minutes, but not past midnight UTC. So a new exemption can take that long to reach a mail server.
- An unlisted name gets NXDOMAIN, or an empty answer if an address could be below it. That includes an IPv4 address of four single digits, such as 2.0.0.1, whose name is also the start of IPv6 ones.
- Names outside the zone are refused. An ANY query about an address gets just its A record.
- The zone has an SOA record, and no NS record, TCP or zone transfers.
- A datagram gets no reply if it's itself a reply, has no whole header, or is over 4096 bytes.
