# Reviews

## 2027-01-09, at e3f5bb4

I ran the built server. I tried about 90 statements by hand, and 7,600 drawn rounds of a request, a
report, its saved suggestion and the undoing of that. I also tried strangers, repeats, races of seven
calls on one request, restarts after a kill, paging, 200 libraries with 1,000 journals each, and a
record with 1,000 gaps. No load, page or restart took more than about a second. I didn't try lapses by
hand, since they take days. Below, Elm lends and Ash borrows.

### Bugs

**1. Writing a whole volume's or year's `lacks` in other terms erases its gap.**
- Input: Elm is loaded with `1990-2006`, and reports Ash's request for 1994 missing. Its cataloger saves
  the suggestion, `1990-2006; lacks 1994`, and then `1990-2006; lacks 1994:Jan.-1994:Dec.`.
- Right answer: the gap stays, and the request goes on waiting. NOTES.md says that a gap stays if the
  statement "has a new `lacks` that may be the same one in other terms", and nobody has said that the
  year is back (rule 3). With `lacks v.7` as the second save, it does stay.
- What it did: the gap is gone, with no warning, and the same request is offered to Elm again, as an
  uncertain holder. After a later load of `1990-2007`, Elm is a definite holder of 1994, and its list of
  corrections is empty.
- The gap also goes with `lacks v.7(1994/95)`. So does one at v.7 in `v.3(1990)-v.19(2006)`, when
  `lacks v.7` becomes `lacks v.7:no.1-12` or `lacks v.7(Jan. 1994-Dec. 1994)`.

**2. Years that come before their volumes are read on a guess.**
- Input: Elm is loaded with `1994, v.7:no.2`, and Fir with `v.1-50?`. Ash asks for v.7:no.3(1994).
- Right answer: Elm's statement is flagged, and the request goes to Fir. It can be one issue with its
  date, or a whole year and another issue, and README.md says that whatever could be read in two ways
  is flagged (rule 4). The other order, `v.7:no.2, 1994`, is flagged.
- What it did: nothing is flagged. Elm is a definite holder of v.7:no.3(1994) and of all 1994, and is
  offered the request ahead of Fir.
- In the same way, `1990-2006, v.3-6, 8-19` makes a definite holder of v.7(1994), the volume that it
  leaves out. So does a semicolon between the years and the volumes, in either order.

### For the owner to decide

Each of these follows README.md or NOTES.md, and could still hurt a user.

1. **Should a save from an old copy close a gap?** Elm has `v.3-19` and a gap at v.9, and a cataloger
   fetches the suggestion. Then v.5 is reported missing, and a colleague saves the newer suggestion. When
   the first saves `v.3-19; lacks v.9`, the gap at v.5 is erased. Elm is offered that same request again,
   as a definite holder, and neither cataloger is told.
2. **Should a `lacks` with a `?` close a gap?** Changing `lacks v.7` to `lacks v.7?` or `lacks 1994?`
   erases the gap, and Elm is asked again. Changing it to `lacks 1994` or `lacks 1994:spring` keeps it.
3. **Should a request come back after a report that's a year off?** Elm has `v.3(1990)-v.19(2006)`, and
   reports a request for v.19 missing with the year 2007. The cataloger says that it's found. A lookup
   shows Elm as a definite holder, but the request still waits, even after a retry.
4. **Should `v.3-19 lacks 1994; 1996` be flagged?** It makes a definite holder of 1996, since a `lacks`
   ends at a semicolon. But `v.3-19 lacks 1994, 1996` and `1990-2006 lacks 1994; 1996` are both flagged
   as "held or lacking".
5. **Should `v.3:no.1(Fall 1990)-` be a definite holder of all 1990?** It is, since that end has an issue
   number. Yet 1990's spring issues would be in v.2.
6. **Should years tell apart two series that get the same number?** In `v.1(1900)-v.30(1929);
   v.1(1930)-v.20(1949); ser.3:v.1(1950)-`, both unnamed runs are series 1, so a gap at v.5(1934) hides
   v.5(1904). A journal with `n.s.` twice loses requests in the same way.
7. **Should saving a suggestion cost a library its place as a definite holder?** With
   `v.3(1990)-v.19(2006)` and a gap at v.7:no.2, Elm is a definite holder of 2001:no.3. Once it saves
   `; lacks v.7:no.2`, it's an uncertain one.
8. **Should a new load drop a `lacks` that a cataloger wrote?** Elm's cataloger changes `v.3-19` to
   `v.3-19 lacks v.9`, with no gap reported. A load of `v.3-20` makes Elm a definite holder of v.9 again,
   and nobody is told.
