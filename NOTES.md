# Notes

## Open questions about the spec
- Should a `lacks` within a volume put its year's straight-through numbers in doubt? Today
  `no.1(1950)-no.60(1964) lacks v.12:no.2(1961)` is a definite holder of no.42(1961), which may be that
  issue. Rule 16 says that it shouldn't be, but rule 12 keeps that answer. A reported gap at
  v.12:no.2(1961) does make the library an uncertain holder.
- Should an issue number make its year partial in a run of several years too? If a journal has two
  volumes a year, `v.11:no.4(1994)-v.14(1995)` has v.12:no.2(1994), but is no holder of 1994:no.2. Rule
  12 keeps that answer.

## Rules that must always hold
1. My library is offered a request only if our holdings include it or are marked uncertain.
2. My request never goes to an uncertain holder while a definite one could be asked.
3. Once we've reported an issue missing, its gap stays until our cataloger says that it's found. Until
   then we aren't asked for it again, but we're still asked for the other series.
4. Shorthand that can't be read is flagged, and nothing is offered on a guess at what it means.
5. Of equally good holders, the one that has given least for what it has received is asked.
6. My request is with one lender at a time, is filled once at most, and never waits while a holder
   could be asked.
7. No other library can change our holdings, or act on a request that isn't with them.
8. Once we've claimed a request, nothing that its borrower does stops us from filling it and getting
   the credit.
9. A request that I've canceled is never offered to another library.
10. We're never a definite holder of something that our statement gives only in part.
11. We're never offered a request in one named series because we hold another, or passed over because
    we lack it in another.
12. A statement that an earlier version could read gives the same answers as it did then, to every
    request that names no series. The exceptions are one that mixes ways of counting without years,
    a straight-through run's answer to a citation with a volume, and the year of a run that goes on to
    a later volume within it.
13. Once a journal is off our holdings, we get no offers for it until it's put back.
14. Taking a journal off never costs us a request that we've claimed, or the credit for filling it.
15. Saving a suggestion never stops a request in another series than the one that its gap has or takes.
16. We're never a definite holder on a guess at how our volumes, numbers and years line up.
17. A run that goes forward is never flagged as backwards.

## Other rules
- A journal is known only by its ISSN, written as 0028-0836 with the right check digit.
- A year is never worked out from a volume, or the reverse. So `v.3-19` doesn't include a request
  for 1994. If a run and a citation both give a volume and a year, both have to fit.
- A library that may cover only part of a request is an uncertain holder, even if it has named each
  issue of that volume as lacking or missing.
- `?`, `incomplete` and brackets mark only one run. A list's `[8]` by itself is `v.8?`.
- `present`, `current` and `date` each leave a run open, after a dash or `to`.
- Only a period at the very end of a statement is ignored. A suggestion leaves it out.
- A run's last year may have two digits in parentheses too, as in `v.1-45 (1950-94)`. After an issue
  they're an issue, so `1950:no.2-94` is all in 1950.
- An end is partial if its volume is in brackets, or its year has a month or a season and it has no
  issue number. Both years of a split year are partial, even with an issue number, but not its volume.
- A run is within one year only if both ends give the same year, or the same split year. Brackets and
  months still make such a run's volumes partial.
- Two months with a slash are both in the year that's given, even in `1950:Dec./Jan.`.
- Where a request is matched by a partial volume or year, a held run makes an uncertain holder, and a
  `lacks` counts as if it had a `?`. Another run that has all of it still makes a definite holder.
- A comma between one or two digits and three more may mark thousands, so even a terse `v.1-3,105`
  is flagged until it has a space. `v.1-98,100-120` can only be a list, and is read.
- Several years at the end of a held run are flagged if the held run before it has none, whether a
  comma, a semicolon or a `lacks` comes between. A year at each end, as in `v.8(1995)-v.19(2006)`,
  is read. Years on a `lacks` are flagged only after an undated run in the same `lacks`. A split
  year counts as one year, and a series' name between the runs makes no difference.
- A statement that mixes ways of counting is flagged at the later of the first two runs that don't
  line up, unless it has another fault. A run with a `?` is a held run for this too.
- A series' name begins a new list, so `v.1-30, n.s. 1-20` is flagged until it has its `v.`. In a list
  of what's lacking, a name has to be that of a held series: `v.1-30 lacks v.9, n.s. v.1-20` is flagged.
- A request or a gap with a year and no series takes the series of the library's held runs that have
  years and include some of it and its year, if they all name the same one. A `lacks` never does.
- If only one of a request and a held run has a series, that run makes an uncertain holder at best,
  unless both give years.
- A `?` on a held run holds for its volumes in every series, unless it and the request each have one.
- A request can't be for a year after next year. It's never offered to the library that made it.
- A balance is requests filled, offered and claimed as a lender, less those received. A tie goes to
  the first library code.
- An offer moves only if its library stops being a best holder, passes it on or lets it lapse. A
  waiting request is offered as soon as a holder appears. New holdings don't move a claimed one.
- An offer lapses after 4 days, and a claim after 14. Like a decline, that records no gap.
- A cancel can't be taken back. Until its lender acts, a canceled claim still counts as in hand.
- A report with no issue number makes a gap of the whole volume or year.
- A report may add a series, but not another than the one that its request takes at that library.
- If a request is for a straight-through number, its gap is at that number, and leaves out a volume
  that the report adds.
- A gap that can't be compared with a request makes its library an uncertain holder. Where a held
  straight-through run may have the request, and only one of the two gives a volume, their issue
  numbers don't set them apart. So a gap at no.42(1961) may be v.12:no.2(1961), and the reverse.
- A straight-through `lacks` doesn't stop a citation with a volume by its number if it has a `?` or no
  years, or if the cited year is one that it splits.
- A gap or a `lacks` at v.11(1994) stops a request for just 1994, even if that year has several
  volumes.
- If a request and a gap or a `lacks` each have a series, that alone says whether it's the same one.
- If either has none, a gap or a `lacks` with years, even a `lacks` with a `?`, is in another series and
  has no effect on the request if both of these are true. A held run with years of its own includes
  some of the request and its year, and has none of those years. And the request's year is more than
  one from each.
- Otherwise it goes by its volume or its straight-through number before its year. So one at
  v.7(1994) or no.45(1994) also holds for a request that dates it to 1995, or gives no year.
- A `lacks` for one series doesn't take the other's gap off the list of corrections. For this, a gap
  that's dated a year outside a run is in that run's series. One with no year and no series is
  corrected by any `lacks` of it that has no series.
- If a gap has no series, and each `lacks` of it has one, every held series that may have the gap needs
  its own `lacks`. A run with no series may be in any, so it needs a `lacks` that has none.
- A library that reported a request's issue missing may have that request again once the gap is
  closed and its statement includes what it reported. A retry doesn't bring that about.
- A suggestion names the series that its gap has, or takes from its year. The gap itself is shown as
  it was reported.
- A suggestion leaves out gaps that don't fit in a statement, and one that's only a number unless
  every run is numbered straight through. Those stay on the list of corrections.
- Accepting a suggestion takes a gap off the list of corrections but keeps it, so it's back on the
  list if a later load or save doesn't rule it out.
- A load replaces the statements that it names and leaves the rest. One that repeats the last loaded
  statement doesn't undo a cataloger's edit of it, even the one that put the journal back. But a journal
  that's off comes back with whatever is loaded. A bad or repeated ISSN refuses the whole load.
- A title in a load always replaces the cataloger's, even if the load is a repeat.
- A journal that's taken off keeps its gaps out of sight, and comes back with them (rule 3).
- While a journal is off, reporting or closing a gap in its record gets a 404. A claimed request for it
  shows its coverage as `absent`, and can still be reported missing. That report is read by the
  statement that was taken off, and records its gap without putting the journal back.
- An unreadable statement replaces a readable one, and the library gets no offers for that journal.
- A request is seen only by its borrower and by the library that has it or filled it.
- To change someone's duties or replace a lost password, the consortium removes and adds the account.
- Limits: 1,000 statements in a load, 4,000 bytes in a statement, 1,000 gaps in a record, and no new
  request from a library that has 1,000 waiting or offered.
