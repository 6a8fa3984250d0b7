# Notes

## Open questions about the spec
- **Do holdings "include" a request that they may only partly cover?** Someone asks for v.7 and a
  library lacks just v.7:no.2, or asks for 1994 and it lacks a volume whose year it doesn't give.
  Today that library counts as an uncertain holder, so it's asked only after the definite ones.
- **Does a consortium's load count as a library correcting its record?** Today it doesn't, since a
  load may be older than the shelf check. Only the library's own cataloger can close a gap.

## Rules that must always hold
1. My library is offered a request only if our holdings include it or are marked uncertain.
2. My request never goes to an uncertain holder while a definite one could be asked.
3. Once we've reported an issue missing, we aren't asked for it again until we correct the record.
4. Shorthand that can't be read is flagged, and nothing is offered on a guess at what it means.
5. Of equally good holders, the one that has given least for what it has received is asked.
6. My request is with one lender at a time, is filled once at most, and never waits while a holder
   could be asked.
7. No other library can change our holdings, or act on a request that isn't with them.
