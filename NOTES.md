# Notes

## Open questions
- **Are the numbers right for your mail?** SPEC.md gives no weights, lifetimes or thresholds. Those in README.md are a first guess, and haven't been tried on real complaints.
- **What makes two complaints the same?** Here it's an id that the postmaster gives each one. The same report under two ids counts twice.

## Rules that must always hold
1. An exempt address is never listed, even inside a listed network.
2. One address alone can never get its neighbors listed.
3. A complaint that's loaded twice counts once.
4. The explanation gives the exact number of complaints used.
5. A listing ends on the day that its explanation gives, unless the evidence changes. Nobody stays listed forever for old complaints.
6. A repeat offender is never let off sooner than a first offender with the same complaints.
7. No datagram, and no mistake in an edited file, stops a running server or empties its list.
