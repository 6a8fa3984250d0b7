# Notes

## Rules that must always hold
README.md and the code cite these by number, so a number isn't used again once its rule has gone.

### Offers
- **Rule 1.** My library is offered a request only if our holdings include it or are marked uncertain.
- **Rule 2.** My request never goes to an uncertain holder while a definite one could be asked.
- **Rule 3.** Once we've reported an issue missing, its gap stays until our cataloger says that it's
  found. Until then we aren't asked for it again, but we're still asked for the other series.
- **Rule 5.** Of equally good holders, the one that has given least for what it has received is asked.
- **Rule 13.** Once a journal is off our holdings, we get no offers for it until it's put back.

### Requests and access
- **Rule 6.** My request is with one lender at a time, is filled once at most, and never waits while a
  holder could be asked.
- **Rule 7.** No other library can change our holdings, or act on a request that isn't with them.
- **Rule 8.** Once we've claimed a request, we can fill it and get the credit, whatever its borrower
  does, and even if its journal is taken off our holdings.
- **Rule 9.** A request that I've canceled is never offered to another library.

### Statements
- **Rule 4.** Shorthand that can't be read is flagged, and nothing is offered on a guess at what it
  means.
- **Rule 10.** We're never a definite holder of something that our statement gives only in part.
- **Rule 11.** We're never offered a request in one named series because we hold another, or passed
  over because we lack it in another.
- **Rule 15.** Saving a suggestion never stops a request in another series than the one that its gap
  has or takes.
- **Rule 16.** We're never a definite holder on a guess at how our volumes, numbers and years line up.
  Its limit is that a `lacks` within a volume isn't matched to a straight-through number. So
  `no.1(1950)-no.60(1964) lacks v.12:no.2(1961)` is a definite holder of no.42(1961).
- **Rule 17.** A run that goes forward is never flagged as backwards.

## Other rules

### Reading a statement
- `present`, `current` and `date` each leave a run open, after a dash or `to`.
- Only a period at the very end of a statement is ignored.
- Brackets around a run mark only that run, so a list's `[8]` by itself is `v.8?`.
- A run's last year may have two digits in parentheses too, as in `v.1-45 (1950-94)`. After an issue
  they're an issue, so `1950:no.2-94` is all in 1950.
- Two months with a slash are both in the year that's given, even in `1950:Dec./Jan.`.
- A run is within one year only if both ends give the same year, or the same split year. Brackets and
  months still make such a run's volumes partial.

### Flagging a statement
- A comma between one or two digits and three more may mark thousands, so even a terse `v.1-3,105`
  is flagged until it has a space. `v.1-98,100-120` can only be a list, and is read.
- Several years at the end of a held run are flagged if the held run before it has none, whether a
  comma, a semicolon or a `lacks` comes between. A year at each end, as in `v.8(1995)-v.19(2006)`,
  is read. Years on a `lacks` are flagged only after an undated run in the same `lacks`. A split
  year counts as one year, and a series' name between the runs makes no difference.
- A statement that mixes ways of counting is flagged at the later of the first two runs that don't
  line up, unless it has another fault. A run with a `?` is a held run for this too.
- A series' name begins a new list, so `v.1-30, n.s. 1-20` is flagged until it has its `v.`. In a list
  of what's lacking, a name has to be that of a held series: `v.1-30 lacks v.9, n.s. v.1-20` is flagged.

### Who is a holder
- A year is never worked out from a volume, or the reverse. So `v.3-19` doesn't include a request
  for 1994. If a run and a citation both give a volume and a year, both have to fit.
- A library that may cover only part of a request is an uncertain holder, even if it has named each
  issue of that volume as lacking or missing.
- A `lacks` of a partial volume or year counts as if it had a `?`. A held one doesn't stop another run
  that has all of it from making a definite holder.
- A gap or a `lacks` goes by its volume or its straight-through number before its year. So unless it's
  in another series, one at v.7(1994) or no.45(1994) also holds for a request that dates it to 1995, or
  gives no year.
- Where a held straight-through run may have a request, and only one of the request and a gap gives a
  volume, their issue numbers don't set them apart. So a gap at no.42(1961) makes an uncertain holder
  of v.12:no.2(1961), and the reverse.
- A straight-through `lacks` doesn't stop a citation with a volume by its number if it has a `?` or no
  years, or if the cited year is one that it splits.

### Series
- A request or a gap with a year and no series takes the series of the library's held runs that have
  years and include some of it and its year, if they all name the same one. A `lacks` never does.
- A gap or a `lacks`, even one with a `?`, has no effect on a request in another series. If each has a
  series, that alone decides. Otherwise it's in another series only if all of these are true:
  - It has years, and the request's year is more than one from each of them.
  - A held run with years of its own includes some of the request and its year.
  - That run has none of the gap's or the `lacks`'s years.
- A `?` on a held run holds for its volumes in every series, unless it and the request each have one.

### Requests
- A request can't be for a year after next year. It's never offered to the library that made it, and
  is seen only by that library and the one that has it or filled it.
- A balance is requests filled, offered and claimed as a lender, less those received. A tie goes to
  the first library code.
- An offer moves only if its library stops being a best holder, passes it on or lets it lapse. A
  waiting request is offered as soon as a holder appears. New holdings don't move a claimed one.
- An offer lapses after 4 days, and a claim after 14. Like a decline, that records no gap.
- A cancel can't be taken back. Until its lender acts, a canceled claim still counts as in hand.

### Reports
- A report with no issue number makes a gap of the whole volume or year.
- A report may add a series, but not another than the one that its request takes at that library.
- If a request is for a straight-through number, its gap is at that number, and leaves out a volume
  that the report adds.
- A library that reported a request's issue missing may have that request again once the gap is
  closed and its statement includes what it reported. A retry doesn't bring that about.

### Corrections
- A `lacks` in another series doesn't take a gap off the list of corrections. For this, a gap that's
  dated a year outside a run is in that run's series. A gap with no series needs either a `lacks` that
  has none, or one for each held series that may have the gap. A held run with no series may be in any,
  so then only a `lacks` that has none will do.
- A suggestion leaves out the statement's closing period. It also leaves out gaps that don't fit in a
  statement, and one that's only a number unless every run is numbered straight through. Those stay on
  the list of corrections.
- A gap is shown as it was reported, even if its suggestion adds the series that it takes.

### Records
- A journal is known only by its ISSN, written as 0028-0836 with the right check digit.
- A load replaces the statements that it names and leaves the rest. One that repeats the last loaded
  statement doesn't undo a cataloger's edit of it, even the one that put the journal back. But a journal
  that's off comes back with whatever is loaded. A bad or repeated ISSN refuses the whole load.
- An unreadable statement replaces a readable one.
- While a journal is off, its gaps are out of sight, and reporting or closing one in its record gets a
  404. A claimed request for it shows its coverage as `absent`, and can still be reported missing. That
  report is read by the statement that was taken off, and records its gap without putting the journal
  back.

### Accounts and sizes
- To change someone's duties or replace a lost password, the consortium removes and adds the account.
- A load has at most 1,000 statements, and a statement at most 4,000 bytes. More gets a 400.
- A record has at most 1,000 gaps. A report that would add another gets a 409 `too_many_gaps`, and
  leaves its request where it was.
- A library that has 1,000 requests waiting or offered can't make another.
