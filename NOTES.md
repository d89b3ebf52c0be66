# Notes

## Open questions
None.

## Rules that must always hold
1. An exempt address is never listed, even inside a listed network. For an IPv4 address, that holds in all three forms: plain, mapped and NAT64.
2. One address alone can never get its neighbors listed, even if it's written in several forms.
3. A complaint that's loaded twice counts once, even if its address is written in another form.
4. The explanation gives the exact number of complaints used.
5. A listing ends as the day in its explanation begins, in UTC, unless the evidence changes or a delisting's date comes. Nobody stays listed forever for old complaints.
6. A repeat offender is never let off sooner than a first offender with the same complaints and delistings.
7. No datagram or malformed file stops a running server, and no datagram or refused file changes its list.
8. A complaint or a delisting dated in the future changes no answer before its date.
9. A delisted address is never listed for its own complaints, or counted against its network, until those dated after its delisting weigh 1000 or more by themselves. Whenever they do, it's listed, unless it's exempt.
10. A delisting never gets anyone listed, or keeps anyone listed longer, than the same file without delistings would.
11. A file that's taken up gives the answers that it would if its skipped lines were blank, and the log gives their exact number.
12. No byte that isn't UTF-8, in a comment or a complaint's four fields, stops the other lines from being read.
13. A file that's empty, or cut inside a line, is never taken up, whenever it arrives.
14. A reload with a newly skipped line never empties the list, unless its exemptions and delistings would free everyone on the old list anyway. A line that's already being skipped never holds back a reload.

## Other rules

### Listings
- Each complaint's weight is rounded down. A tie between categories goes to the more serious one.
- A repeat offender who's only just over the threshold may be listed no longer than a first offender.
- A complaint that has run out isn't counted in an explanation, though it can still make later ones last longer, or be the cause of a relapse. After 264 days it has no effect, and can be deleted.
- Each address in a delisted network relapses on its own, going by the file in use. So deleting the complaints that caused a relapse undoes it, and one that's added late can move it to an earlier day.
- A network's explanation leaves out complaints about addresses that aren't listed on their own.
- An offender in a listed network keeps its own code, and its explanation gives both reasons.
- In all three forms, 127.0.0.1 is never listed, and 127.0.0.2 is listed as a test entry unless it's exempt. Complaints and delistings about 127.0.0.2 only matter to its network.
- An exempt or delisted network inside ::ffff:0:0/96 or 64:ff9b::/96 is the matching IPv4 network. A wider one, such as 64:ff9b::/64 or ::/0, covers no IPv4 address in any form.
- Every other prefix is ordinary IPv6, including 64:ff9b:1::/48 and a translator's own. Behind one of those, an IPv4 exemption doesn't apply, and five unrelated offenders in one /64 list every sender in it.

### The file's text
- A line ends with LF or CR LF, and may begin with a byte order mark. A CR in the middle of one refuses the file, even if the line would be skipped. A CR at the very end of the file counts as a cut.
- A comment runs to the next LF, past any form feed or Unicode line separator.
- An id is any word of UTF-8 text, and its case matters. The same report under two ids counts twice.
- A byte that isn't UTF-8 is ignored in a comment, and anywhere else makes its word bad. No other encoding is decoded, so a UTF-16 file is refused.
- A network can't have bits set after its prefix, as 192.0.2.1/24 does.
- A file is empty if it has only white space and byte order marks, however it ends. That includes Unicode's white space, and characters of zero width such as U+200B.
- A refusal names the first line with a mistake that refuses the file. A last line with no LF is named as cut, whatever it holds, unless it has a lone CR.

### Reloads
- A file has only grown if it begins with the whole text in use, even if it was rewritten. It's taken up even if appends go on while it loads.
- Any other load is thrown away if the file changes during it, so a file that's replaced more often than it takes to load is never taken up.
- Lines that are appended after another edit in place wait with that edit. If five checks in a row find such a change, that's logged.
- A file that goes missing isn't taken up, and a pipe is only read at startup. A reload that fails is tried again at least once a minute.
- A file that has shrunk to less than half its size is taken up with a warning.
- For rule 14, a line is newly skipped if its five words aren't those of any line that's skipped in the file in use, whatever its place, spacing and comment. The test entry doesn't count as listed. The refusal gives the first bad line, new or not, and the number of them all.

### Warnings
- Skipped lines come first, then future complaints, and then future delistings. A repeated skipped line counts each time.
- A warning of future dates counts the separate complaints or delistings that are dated after the day of the load, including those about exempt addresses. Delistings with the same date and network, in whatever form, count as one. It names the first line with the latest date.
- SIGHUP, or writing the file again, is a reload even if the text is the same, so it repeats the warnings. The server's own second reading of an untouched file, just after it starts, doesn't. A refused file gets none, and nor does a server that can't listen.

### DNS
- An unlisted name gets NXDOMAIN, or an empty answer if an address could be below it. That includes an IPv4 address of four single digits, such as 2.0.0.1, whose name is also the start of IPv6 ones.
- Names outside the zone are refused. An ANY query gets just an address's A record, or the zone's SOA.
- The zone has an SOA record, and no NS record, TCP or zone transfers.
- An ordinary query has one question and no other record but EDNS, so one that's signed with TSIG gets an error.
- A datagram gets no reply if it's itself a reply, has no whole header, or is over 4096 bytes.
