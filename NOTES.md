# Notes

## Open questions about the spec
- **Should a `?` on one series' held run leave the other series definite?** Today
  `v.1(1950)-v.30(1979); v.1(1980)-v.20(1999)?` is an uncertain holder of v.5(1954), since only a gap
  or a `lacks` is told apart by its years. The library is still asked, after the definite holders.
- **Should a gap with no year stay on the list of corrections if there are two series?** A gap at
  v.5 hides both. Today `lacks v.5(1984)` takes it off the list, and v.5(1954) stays hidden until the
  cataloger says that the gap is found.

## Rules that must always hold
1. My library is offered a request only if our holdings include it or are marked uncertain.
2. My request never goes to an uncertain holder while a definite one could be asked.
3. Once we've reported an issue missing, we aren't asked for it again until we correct the record,
   but we're still asked for the other series.
4. Shorthand that can't be read is flagged, and nothing is offered on a guess at what it means.
5. Of equally good holders, the one that has given least for what it has received is asked.
6. My request is with one lender at a time, is filled once at most, and never waits while a holder
   could be asked.
7. No other library can change our holdings, or act on a request that isn't with them.
8. Once we've claimed a request, nothing that its borrower does stops us from filling it and getting
   the credit.
9. A request that I've canceled is never offered to another library.

## Other rules
- A journal is known only by its ISSN, written as 0028-0836 with the right check digit.
- A year is never worked out from a volume, or the reverse. So `v.3-19` doesn't include a request
  for 1994. If a run and a citation both give a volume and a year, both have to fit.
- A library that may cover only part of a request is an uncertain holder, even if it has named each
  issue of that volume as lacking or missing.
- `?` and `incomplete` mark only the one run that they follow.
- A comma between one or two digits and three more may mark thousands, so even a terse `v.1-3,105`
  is flagged until it has a space. `v.1-98,100-120` can only be a list, and is read.
- Several years at the end of a held run are flagged if the held run before it has none, whether a
  comma, a semicolon or a `lacks` comes between. A year at each end, as in `v.8(1995)-v.19(2006)`,
  is read. Years on a `lacks` are flagged only after an undated run in the same `lacks`.
- A request can't be for a year after next year. It's never offered to the library that made it.
- A balance is requests filled, offered and claimed as a lender, less those received. A tie goes to
  the first library code.
- An offer moves only if its library stops being a best holder, passes it on or lets it lapse. A
  waiting request is offered as soon as a holder appears. New holdings don't move a claimed one.
- An offer lapses after 4 days, and a claim after 14. Like a decline, that records no gap.
- A cancel can't be taken back. Until its lender acts, a canceled claim still counts as in hand.
- A report with no issue number makes a gap of the whole volume or year.
- If a request is for a straight-through number, its gap is at that number, and leaves out a volume
  that the report adds.
- A gap that can't be compared with a request makes its library an uncertain holder.
- A gap or a `lacks` at v.11(1994) stops a request for just 1994, even if that year has several
  volumes.
- A gap or a `lacks` with years, even a `lacks` with a `?`, is in another series and has no effect on
  a request if both of these are true. A held run with years of its own includes some of the request
  and its year, and has none of those years. And the request's year is more than one from each.
- Otherwise it goes by its volume or its straight-through number before its year. So one at
  v.7(1994) or no.45(1994) also holds for a request that dates it to 1995, or gives no year.
- A `lacks` for one series doesn't take the other's gap off the list of corrections, and removing it
  doesn't close that gap, whether the old statement or the new one tells them apart. For this, a gap
  that's dated a year outside a run is in that run's series, and one with no year is in every series.
- A library that reported a request's issue missing may have that request again once the gap is
  closed and its statement includes what it reported. A retry doesn't bring that about.
- A gap closes when the cataloger says that it's found, or saves a statement without the `lacks`
  that covered it. It stays if that statement can't be read, doesn't include the issue as it was
  reported, or has a new `lacks` that may be the same one in other terms, as 1994 may be v.7.
- A suggestion leaves out gaps that don't fit in a statement, and one that's only a number unless
  every run is numbered straight through. Those stay on the list of corrections.
- Accepting a suggestion takes a gap off the list of corrections but keeps it, so it's back on the
  list if a later load includes the issue.
- A consortium's load never closes a gap.
- A load replaces the statements that it names and leaves the rest. One that repeats the last loaded
  statement doesn't undo a cataloger's edit. A bad or repeated ISSN refuses the whole load.
- An unreadable statement replaces a readable one, and the library gets no offers for that journal.
- A request is seen only by its borrower and by the library that has it or filled it.
- To change someone's duties or replace a lost password, the consortium removes and adds the account.
- Limits: 1,000 statements in a load, 4,000 bytes in a statement, 1,000 gaps in a record, and no new
  request from a library that has 1,000 waiting or offered.
