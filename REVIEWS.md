# Reviews

## 2027-01-09, at e3f5bb4

I ran the built server. I tried about 90 statements by hand, and 7,600 drawn rounds of a request, a
report, its saved suggestion and the undoing of that. I also tried strangers, repeats, races of seven
calls on one request, restarts after a kill, paging, 200 libraries with 1,000 journals each, and a
record with 1,000 gaps. No load, page or restart took more than about a second. I didn't try lapses by
hand, since they take days. Below, Elm lends and Ash borrows.

### Bugs

**1. Writing a whole volume's or year's `lacks` in other terms erases its gap.**
- Input: Elm is loaded with `1990-2006`, and reports Ash's request for 1994 missing. Its cataloger saves
  the suggestion, `1990-2006; lacks 1994`, and then `1990-2006; lacks 1994:Jan.-1994:Dec.`.
- Right answer: the gap stays, and the request goes on waiting. NOTES.md says that a gap stays if the
  statement "has a new `lacks` that may be the same one in other terms", and nobody has said that the
  year is back (rule 3). With `lacks v.7` as the second save, it does stay.
- What it did: the gap is gone, with no warning, and the same request is offered to Elm again, as an
  uncertain holder. After a later load of `1990-2007`, Elm is a definite holder of 1994, and its list of
  corrections is empty.
- The gap also goes with `lacks v.7(1994/95)`. So does one at v.7 in `v.3(1990)-v.19(2006)`, when
  `lacks v.7` becomes `lacks v.7:no.1-12` or `lacks v.7(Jan. 1994-Dec. 1994)`.

**2. Years that come before their volumes are read on a guess.**
- Input: Elm is loaded with `1994, v.7:no.2`, and Fir with `v.1-50?`. Ash asks for v.7:no.3(1994).
- Right answer: Elm's statement is flagged, and the request goes to Fir. It can be one issue with its
  date, or a whole year and another issue, and README.md says that whatever could be read in two ways
  is flagged (rule 4). The other order, `v.7:no.2, 1994`, is flagged.
- What it did: nothing is flagged. Elm is a definite holder of v.7:no.3(1994) and of all 1994, and is
  offered the request ahead of Fir.
- In the same way, `1990-2006, v.3-6, 8-19` makes a definite holder of v.7(1994), the volume that it
  leaves out. So does a semicolon between the years and the volumes, in either order.

### For the owner to decide

Each of these follows README.md or NOTES.md, and could still hurt a user.

1. **Should a save from an old copy close a gap?** Elm has `v.3-19` and a gap at v.9, and a cataloger
   fetches the suggestion. Then v.5 is reported missing, and a colleague saves the newer suggestion. When
   the first saves `v.3-19; lacks v.9`, the gap at v.5 is erased. Elm is offered that same request again,
   as a definite holder, and neither cataloger is told.
2. **Should a `lacks` with a `?` close a gap?** Changing `lacks v.7` to `lacks v.7?` or `lacks 1994?`
   erases the gap, and Elm is asked again. Changing it to `lacks 1994` or `lacks 1994:spring` keeps it.
3. **Should a request come back after a report that's a year off?** Elm has `v.3(1990)-v.19(2006)`, and
   reports a request for v.19 missing with the year 2007. The cataloger says that it's found. A lookup
   shows Elm as a definite holder, but the request still waits, even after a retry.
4. **Should `v.3-19 lacks 1994; 1996` be flagged?** It makes a definite holder of 1996, since a `lacks`
   ends at a semicolon. But `v.3-19 lacks 1994, 1996` and `1990-2006 lacks 1994; 1996` are both flagged
   as "held or lacking".
5. **Should `v.3:no.1(Fall 1990)-` be a definite holder of all 1990?** It is, since that end has an issue
   number. Yet 1990's spring issues would be in v.2.
6. **Should years tell apart two series that get the same number?** In `v.1(1900)-v.30(1929);
   v.1(1930)-v.20(1949); ser.3:v.1(1950)-`, both unnamed runs are series 1, so a gap at v.5(1934) hides
   v.5(1904). A journal with `n.s.` twice loses requests in the same way.
7. **Should saving a suggestion cost a library its place as a definite holder?** With
   `v.3(1990)-v.19(2006)` and a gap at v.7:no.2, Elm is a definite holder of 2001:no.3. Once it saves
   `; lacks v.7:no.2`, it's an uncertain one.
8. **Should a new load drop a `lacks` that a cataloger wrote?** Elm's cataloger changes `v.3-19` to
   `v.3-19 lacks v.9`, with no gap reported. A load of `v.3-20` makes Elm a definite holder of v.9 again,
   and nobody is told.

## 2027-01-09, second review, at a282d54

The code is as it was in the review above, whose bugs and questions are still open. I ran the built
server, and looked where that review didn't. These showed no fault:
- Lapses of 900 offers and a few claims, one of them canceled and one for a journal that was off, both
  while the server ran and across a stop. A copy with short time limits wrote the deadlines, and the
  real build acted on them.
- Rule 12. The version at 3135125 read 4,767 drawn statements, and this one gave the same answers to
  57,204 lookups of them. It also kept 900 of that version's requests in place.
- Passwords, removed staff, look-alike names, a repeat by `Idempotency-Key` across a restart, and 300
  races of a take-off with a claim and a report.
- A data file that can't grow, one that's cut short, changed or gone, a linked data folder, and a second
  server on the same data.
- Moving 5,000 requests for a journal with 200 holders, which took 2 seconds.

I also tried about 60 statements by hand, which is where three of these four bugs are from.

### Bugs

**1. An issue within a volume is matched against straight-through numbers.**
- Input: a journal has both numberings, and its no.41-44 are v.12. Elm is loaded with
  `no.1(1950)-no.60(1964) lacks no.41(1961)-no.44(1961)`, and Fir with `v.1(1950)-v.15(1964)`. Ash asks
  for v.12:no.2(1961).
- Right answer: Elm is an uncertain holder at best, and the request goes to Fir. Elm lacks four issues
  of 1961, and nothing says that this isn't one of them (rules 2 and 10). That is the answer if the
  `lacks` has no years, and Elm is uncertain for just 1961 too.
- What it did: Elm is a definite holder, and is offered the request ahead of Fir, with no warning.
- In the same way, `no.1(1950)-no.57(1964)` is a definite holder of v.15:no.4(1964), though it has only
  part of 1964. And `no.41(1961)-no.60(1964)` is no holder of v.12:no.2(1961), so that request waits,
  though one for v.12(1961) is offered to it.

**2. A run that goes on into the next volume in the same year is flagged as backwards.**
- Input: a journal has two volumes a year. Elm is loaded with
  `v.1(1989)-v.20(1998) lacks v.11:no.6(1994)-v.12:no.1(1994)`, and Ash asks for v.3.
- Right answer: the statement is read, and the request is offered to Elm. The run goes forward, from
  June to July, can be read in only one way, and uses forms that README.md gives. It is read without its
  years, and so is `v.11:no.1(1994)-v.12:no.6(1994)`.
- What it did: it's flagged with "This run ends before it begins.", which is untrue. Elm gets no offers
  for the whole journal, and the request waits.
- Held runs are flagged too, such as `v.11:no.4(1994)-v.12:no.2(1994)`. One that is read can lose
  requests: `v.11(1994)-v.12:no.2(1994)` is no holder of 1994:no.5, though `v.11(1994)` alone is a
  definite one.

**3. Issues that come before their volume are read on a guess.**
- Input: Elm is loaded with `no.2, v.7`, and Fir with `v.1-50?`. Ash asks for v.7:no.3.
- Right answer: Elm's statement is flagged, and the request goes to Fir. It can be one issue, or a
  straight-through number and a whole volume (rule 4). README.md gives `v.7, no.2` as flagged.
- What it did: nothing is flagged. Elm is a definite holder of all v.7, and is offered the request.
- `issues 1-4, volume 7 (1994)` likewise makes a definite holder of v.7:no.9(1994) and of all 1994. This
  is like bug 2 of the review above, but needs no years.

**4. A repeated load undoes a cataloger's correction of the title.**
- Input: the consortium loads `v.3-19` for Elm, with the title "Natrue". Elm's cataloger saves `v.3-20`
  with the title "Nature". The consortium sends the same load again.
- Right answer: `v.3-20` and "Nature". NOTES.md says that a load which repeats the last loaded statement
  "doesn't undo a cataloger's edit".
- What it did: the statement stays, but the title is "Natrue" again, and nobody is told.

### For the owner to decide

1. **Should dropping one of two `lacks` for the same volume close a gap?** Elm has
   `v.3(1990)-v.19(2006)`, and reports requests for 1994 and for v.7 missing. Its cataloger saves the
   suggestion, which adds `; lacks 1994; lacks v.7`, and then tidies that to `; lacks v.7`. The gap at
   1994 is erased, and Elm is offered that same request again.
2. **Should `incomplete` close a gap?** Elm reports v.7:no.2 missing, and saves the suggestion. Rewriting
   that as `v.3-6, v.7 incomplete, v.8-19` erases the gap, and the same request comes back to Elm.
3. **Should one volume's `(1990-91)` be a split year?** `v.3(1990-91)` is a definite holder of all 1991,
   where `v.3(1990/91)` is an uncertain one. And `lacks v.7(1994-95)` stops a request for 1995, where
   `lacks v.7(1994/95)` doesn't.
4. **Should a `lacks` for a volume that its series doesn't hold be flagged?** In
   `v.1-30, n.s. v.1-20 lacks v.25`, only series 1 has a v.25, and Elm is a definite holder of it. With
   `lacks v.5, v.25`, the statement is flagged.
5. **Should a lookup refuse a name that it doesn't know?** `?vol=25&year=1994` is answered as if for just
   1994, so `v.3(1990)-v.19(2006)` is shown as a definite holder. A body with such a name gets a 400.
6. **Should every load within the limits be accepted?** With 200 libraries, statements of 3,200 bytes and
   an open request for each of 1,000 journals, a load of them all gets a 422 `over_cpu` after 10 seconds.
   Nothing is saved, and a load of 250 works. With statements of 700 bytes, all 1,000 took 5 seconds.
