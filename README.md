# Who Has That Issue

This is an HTTP service for a consortium of libraries that copy journal articles for one another. It
works out which library has the issue that a borrower needs, and keeps the queue of requests.

Each library describes what it holds of a journal in a *statement*, such as `v.3-19 lacks v.7`. From
that, it's a *definite* holder of an issue, an *uncertain* one, or no holder. The service offers a
request to one holder at a time. Definite holders come first, and of those, the one that has given
least for what it has received. When a lender finds an issue missing, the request moves on, the service
records a *gap*, and the library's catalogers get a suggested correction.

## Running it

Build the server, and start it:

    stet build
    ADMIN_NAME=admin ADMIN_PASSWORD='a long password' tmp/main

It listens on `HOST` and `PORT` (127.0.0.1:8080), and saves to the folder `DATA` (data/). The two
`ADMIN_` settings create the consortium's account.

This example follows one request as far as a suggested correction. Run it in another shell, on a server
that has no data yet. It needs bash, curl and python3.

```sh
call() { curl -s -w '\n' -H "Authorization: Bearer $1" "127.0.0.1:8080$2" ${3:+--json "$3"}; }
field() { python3 -c "import json, sys; print(json.load(sys.stdin)['$1'])"; }
log_in() { curl -s 127.0.0.1:8080/login -d "name=$1&password=a+long+password" | field token; }

# The consortium adds two libraries with their staff, and loads Elm's holdings.
admin=$(log_in admin)
call $admin /libraries '{"code":"ash","name":"Ash College"}'
call $admin /libraries '{"code":"elm","name":"Elm University"}'
call $admin /libraries/ash/staff '{"name":"ann","password":"a long password","duties":["borrowing"]}'
call $admin /libraries/elm/staff '{"name":"eve","password":"a long password","duties":["lending","cataloging"]}'
call $admin /libraries/elm/holdings '{"holdings":[{"issn":"0028-0836","title":"Nature","statement":"v.3-19 lacks v.7"}]}'

# Ash asks for an article. Elm claims the request, but the issue isn't on the shelf.
ann=$(log_in ann) eve=$(log_in eve)
id=$(call $ann /requests '{"issn":"0028-0836","citation":{"volume":9,"issue":2},"article":{"title":"On shelves"}}' | field id)
call $eve /lending
call $eve /requests/$id/claim '{}'
call $eve /requests/$id/missing '{}'
call $ann /requests/$id    # It's "waiting", since no other library has the issue.
call $eve /corrections     # This suggests "v.3-19 lacks v.7; lacks v.9:no.2".
```

## Routes

Bodies are JSON, and a field marked ? is optional. A *citation* has one or more of `volume`, `issue`
and `year`, and may add a `series` from 1 to 99. "Staff" is anyone who works at a library, and the
three duties are `borrowing`, `lending` and `cataloging`. Lists of holdings and requests take a
`limit` from 1 to 200, which is 50 if it's left out, and a page's `next` as `from`.

| Route | Who | What it does |
|-|-|-|
| `POST /login` | anyone | `{name, password}` gives a bearer `token` |
| `POST /logout`, `POST /password` | signed in | Ends the session, or takes `{password, new_password}` |
| `GET /libraries` | signed in | What each has `given`, has `in_hand` and has `received`, and its `balance` |
| `POST /libraries` | consortium | `{code, name}` |
| `GET`, `POST /libraries/:library/staff` | consortium | Lists staff, or adds `{name, password, duties}` |
| `DELETE /libraries/:library/staff/:id` | consortium | Removes an account |
| `POST /libraries/:library/holdings` | consortium | Loads `{holdings: [{issn, title?, statement}]}`, and returns those `flagged` as unreadable |
| `DELETE /libraries/:library/holdings/:issn` | consortium | Takes a journal off that library's holdings |
| `GET /me` | staff | Their library and duties |
| `GET /journals/:issn/holders?volume=&issue=&year=&series=` | staff | Who has it, and how surely |
| `GET /holdings`, `GET /holdings/:issn` | staff | Their library's records |
| `GET /requests?status=`, `GET /requests/:id` | staff | Their library's requests, newest first |
| `GET /lending?status=` | staff | What's `offered` to them (the default), `claimed` or `filled`, oldest first |
| `GET /corrections` | staff | Records that are `unreadable`, or have `gaps` and a `suggested_statement` |
| `POST /requests` | borrowing | `{issn, citation, article: {title, author?, pages?}}` |
| `POST /requests/:id/cancel` | borrowing | Withdraws it, or if it's `claimed`, asks its lender to stop |
| `POST /requests/:id/retry` | borrowing | If it's `waiting`, asks again those who declined or didn't answer |
| `POST /requests/:id/claim`, `…/decline` | lending | Takes it, or passes it on |
| `POST /requests/:id/fill` | lending | `{note?}`, once it's claimed and sent |
| `POST /requests/:id/missing` | lending | Records the gap, and passes it on. `{volume?, issue?, year?, series?}` adds what the citation left out |
| `POST /holdings/:issn/gaps` | lending | Records `{citation}` as missing, without a request |
| `PUT /holdings/:issn` | cataloging | Saves `{statement, title?}`, such as the suggested one |
| `DELETE /holdings/:issn/gaps/:id` | cataloging | Says that the issue has been found |

A request is `waiting` (there's nobody to ask), `offered`, `claimed`, `filled` or `canceled`. Errors
look like `{"error": code, "message": …}`. NOTES.md has the smaller rules and the limits on size.

A lender may already have sent what it has claimed. So after a cancel, a claimed request keeps its
status and its deadline, and shows `"cancel_requested": true`. The lender can still fill it and get
the credit. If it declines, reports the issue missing or lets the claim lapse, the request is
`canceled`, and nobody else is asked.

No save or load closes a gap. **To put an issue back,** a cataloger does two things, in either order:
1. Says that it's found, with `DELETE /holdings/:issn/gaps/:id`. `GET /holdings/:issn` shows the ids.
2. Saves the statement without its `lacks` for that issue, if it has one.

While a statement doesn't rule out one of its gaps, the record is on the list of corrections. So if
the `lacks` goes first, the list suggests it again until the issue is said to be found.

A journal that's taken off leaves its library's holdings, its corrections and the lookups. Its offers
there move on, which isn't a decline, but a claimed request stays. A load or a cataloger's save puts
it back with the statement that it gives, and without the old title. Reported gaps come back with it.

## The shorthand

| To say | Write |
|-|-|
| Volumes | `v.3-19`, `v.3-6, 8-19`, `vols. 3 to 19`, or `1(1950)-45(1994)` if it has years |
| That it's still received | `v.3-`, `v.3-present`, `v.3-current`, `v.3 to date` |
| Issues | `v.7:no.2-4, no.6`, `v.7:no.3/4`, `v.3:no.2-v.19:no.4`, or `no.1-250` if they're numbered straight through |
| Years | `1990-2006`, `1950-94`, `1994:no.2`, `v.3(1990)-v.19(2006)`, `v.3-19 (1990-2006)` |
| Part of a volume or a year | `v.[3]-19`, `v.3(June 1990)-`, `1950:Jan.-1994:spring/summer` |
| Split years | `1990/91`, `1990/1991`, `v.3(1990/91)-v.12(1999/00)` |
| What's missing | `v.3-19 lacks v.7, v.9:no.2; v.21-`, `volumes 3 to 19 with volume 7 missing` |
| Named series | `v.1-30; ser.2:v.1-20 lacks v.5`, `v.1-30; series 2, v.1-20`, `v.1-30; n.s. v.1-20` |
| Two series, by their years | `v.1(1950)-v.30(1979); v.1(1980)-v.20(1999) lacks v.5(1984)` |
| That one run is uncertain | `v.1-2?`, `v.1-2 incomplete`, `v.1-2 (incomplete)`, `[v.1-2]`, `v.3-19 lacks v.7?` |
| Nothing | `none` |

`missing`, `lacking`, `wanting` and `except` mean `lacks`, whose list ends at a semicolon. A closing
period is ignored. A *run* is one unbroken stretch of a journal, such as `v.3-19`.

### What gets flagged

Anything that isn't part of the shorthand is flagged with its place and a reason. So is whatever could
be read in two ways, such as `3-19`, `2001-05`, `v.7, no.2`, `v.7:no.3/5`, `v.3-1990`, `v.7:1994`,
`no.1,200`, `v.3-6, 8-19 (1990-2006)` or `v.3-6; v.8-19 (1990-2006)`. A flagged statement is kept, but
none of it is used, so the library gets no offers for that journal.

### Mixing volumes, numbers and years

A held run counts by volume, by straight-through number or by year alone. If two held runs count in
different ways, both need years, unless they're in different named series. So `1994, v.7:no.2`,
`no.2, v.7` and `no.1-60; v.16-30` are flagged, and `1950-1979; v.31(1980)-v.50(1999)` is read. A
`lacks` may count in another way than what's held, as in `v.3-19 lacks 1994`.

### Issues that are numbered straight through

If a citation gives a volume, a straight-through run matches it by its year, as if it gave no issue. So
`no.41(1961)-no.60(1964)` is a definite holder of v.13:no.2(1962), and an uncertain one of
v.12:no.2(1961). But `lacks no.41(1961)-no.44(1961)` does stop v.12:no.42(1961), since it has both that
number and that year.

### Brackets, months and split years

Brackets around an end's volume make that volume and its year *partial*. So does a month or a season,
unless the end has an issue number. Both years of a split year are partial, even with an issue number,
but its volume isn't. A library is only an uncertain holder of what it holds or lacks in part. So
`v.3(1990/91)-v.19(2006/07)` is a definite holder of v.3(1990), and an uncertain one of just 1990.

### Several volumes in one year

If a run goes on to a later volume within one year, and either end has an issue number, that year is
partial and its volumes aren't. So `v.11:no.4(1994)-v.12:no.2(1994)` is a definite holder of
v.11:no.5(1994), and an uncertain one of 1994:no.5.

### Series with names

A series' name holds until a semicolon or another name. Whatever is unnamed before the first named
held run is series 1. After that, each held run needs a name, and a `lacks` without one has no series.

A request or a gap without a series takes the one whose runs have its year. If it can't, a `lacks` in
any series counts against it. Where only one of a request and a held run has a series, that run makes
an uncertain holder at best, unless both give years. A suggestion names the series that its gap has or
takes, as in `; lacks ser.1:v.5(1954)`.

### Series without names

Where no series is named, years tell them apart. `v.1(1950)-v.30(1979); v.1(1980)-v.20(1999) lacks
v.5(1984)` is a definite holder of v.5(1954), but no holder of v.5 with no year, or of v.5(1985), which
may be a year off. A reported gap works in the same way. So give each series its name and its years,
and cite either in requests and reports.

## Limits

### Writing a statement

- **Other forms are flagged,** such as days (`1950:Jan.5`), parts (`v.7:pt.2`) and supplements
  (`v.1-45 + suppl.`). The library gets no offers for that journal until its cataloger rewrites them.
- **Straight-through numbers after a run of another kind are flagged,** even with years or a series'
  name, as in `v.1-30; n.s. no.1-20`. The cataloger can put them and their `lacks` first, as in
  `n.s. no.1-20; ser.1:v.1-30`.
- **`?` and `incomplete` mark only the one run that they follow.** `v.3-6, 8-19 incomplete` is
  definite for v.3-6. The cataloger can mark each run, as in `v.3-6?, 8-19?`.
- **An end with an issue number isn't made partial by its season.** `v.3:no.1(Fall 1990)-` is a
  definite holder of all 1990. The cataloger can leave out the issue, as in `v.3(Fall 1990)-`.
- **A dash doesn't make a split year.** `v.3(1990-91)` is a definite holder of all 1991. The cataloger
  can write `v.3(1990/91)`, which is an uncertain one.

### Volumes, numbers and years

- **An issue with no volume is taken as a straight-through number,** by a run that has those. So
  `no.41(1961)-no.60(1964)` is no holder of 1961:no.2, even if that means the year's second issue. The
  borrower can cite the volume.
- **A `lacks` within a volume isn't matched to a straight-through number.**
  `no.1(1950)-no.60(1964) lacks v.12:no.2(1961)` is a definite holder of no.42(1961), which may be that
  issue. The cataloger can write the `lacks` by its number, or a lender can report the gap.
- **A run of several years takes its ends' issue numbers for their years' own.** With two volumes a
  year, `v.11:no.4(1994)-v.14(1995)` has v.12:no.2(1994), but is no holder of 1994:no.2. The borrower
  can cite the volume.
- **A missing volume stops requests for just its year.** With a gap or a `lacks` at v.11(1994), a
  library isn't asked for 1994, even if that year has other volumes. The borrower can cite the volume.

### Series

- **`n.s.` always counts as series 2,** even if the journal has started again more than once. The
  cataloger can write `ser.3`.
- **A `lacks` is in the series that it follows.** In `v.1-30; n.s. v.1-20 lacks v.25`, it's in series 2,
  even though only series 1 has a v.25. The cataloger can write `lacks ser.1:v.25`.
- **All the unnamed runs before a name are series 1,** whatever their years. With
  `v.1(1900)-v.30(1929); v.1(1930)-v.20(1949); ser.3:v.1(1950)-`, a gap at v.5(1934) also hides
  v.5(1904). The cataloger can name each series.
- **Years alone don't keep a `?` or an undated gap to one series.** With no names, a `?` on one
  series' held run makes the other's same volumes uncertain. A gap with no year hides both, and either
  one's `lacks` takes it off the list of corrections. The cataloger can name the series.

### Gaps and suggestions

- **A gap can't always be compared with a request.** One at v.7:no.2 may or may not be 1994:no.2, so
  the library is still asked for that, as an uncertain holder. A lender can prevent it by giving both
  the volume and the year in the report.
- **Saving a suggestion can make a library a less sure holder.** With `v.3(1990)-v.19(2006)` and a gap
  at v.7:no.2, it's a definite holder of 2001:no.3 until it saves `lacks v.7:no.2`, and then an
  uncertain one. The cataloger can add the year, as in `lacks v.7:no.2(1994)`.
- **A report with a year that the statement doesn't have keeps its request away.** If a library with
  `v.3(1990)-v.19(2006)` reports v.19 missing and adds 2007, that request doesn't come back once the
  issue is found, even after a retry. The borrower can make a new request.

### Loads and lookups

- **A load overwrites a cataloger's work.** A new statement drops a `lacks` that the cataloger wrote
  with no gap behind it, so have a lender report the gap too. A title in a load replaces the
  cataloger's, even if the load is a repeat, so the consortium can leave titles out.
- **A very large load can be refused with `over_cpu`.** That can happen to 1,000 very long statements,
  for journals with requests and many holders. Nothing is saved, and smaller loads work.
- **A lookup ignores a name that it doesn't know.** `?vol=25&year=1994` asks only about 1994, so spell
  out `volume`.

## What's proved, and what's tested

Stet's compiler proves some things for every input, and tests try others on examples.

**It's proved** that a request is offered only to a library whose statement has at least part of what's
cited, to definite holders first, and never to one whose reported gap covers it in the same series. A
request doesn't wait while a holder could be asked, and is never lost or filled twice. Only a library's
cataloger can close one of its gaps. No library can change another's holdings, or act on a request that
it didn't make and doesn't have.

**It's only tested** that the service reads a statement as a librarian would, and flags the unclear
ones. The proofs start from that reading, so a misread statement could still send a request to the
wrong library. Counting what each library has given, writing suggestions, ending offers on time, and
surviving crashes and upgrades are only tested too. The proofs also take on trust the store's own code,
and the sign-in that says who a caller is.

The rest of this section gives the details. Numbers in parentheses are those of the rules in NOTES.md.

### Proved of the saved data

These hold for every route and job.

- A request is offered only to another library whose statement can be read, and lists at least part
  of what's cited, in a year and a series that fit (1).
- It's never offered to a library that has a `lacks` or a reported gap for all of what's cited, unless
  that's in another series, by its name or by the statement's years (1 and 3).
- No offer is with a library whose record of the journal is marked as taken off. Only the consortium
  can mark it so, and only the consortium or the library's cataloger can put it back (13).
- An uncertain holder has an offer only if no definite one could be asked, and a request waits only
  if nobody could be (2 and 6). A library that declined it or let it lapse can't be asked until the
  borrower retries. One that reported it missing can't be asked until it holds what it reported.
- Passing a request on as missing records its gap. Only the library's cataloger closes a gap, and
  never in a change that alters the statement or the title (3).
- A request is never lost or turned into another, and never changes once it's filled or canceled (6).
- A claim keeps its lender and its deadline until that library fills it or passes it on, or its time
  is up, even if its journal is taken off (8). Once it's marked `cancel_requested`, it can only
  become filled or canceled (9).
- Only its borrower makes, cancels or retries a request. Only the library that it's with claims it,
  fills it or passes it on, unless its time is up. Only its library or the consortium changes a
  record, and only the consortium manages libraries and staff (7).

The rules on where a request is offered or waits (src/promises.stet) are proved for data that this
version wrote. Requests that an older version saved are routed again as the server starts, and that's
only tested.

### Proved of single functions

That the routes call these functions, and with what, is only tested.

- A library is a definite holder, an uncertain one or neither, just as its statement and gaps say. A
  definite one lists every issue that the citation could mean, in a volume or a year that isn't
  partial, and lacks or doubts none of them in that series (10).
- A gap that covers a citation is ignored only if the two have different series, or years more than
  one apart.
- A citation with no series takes one only if all the dated runs that include it name that one.
- If a request names a series, no held run, `?`, `lacks` or gap in another named series changes a
  library's answer to it (11). A `lacks` or a gap with no series may still count against it. And the
  dated runs of any series may decide which one a gap takes.
- Every statement is either read or flagged, and none can crash the reader or make it hang.
- A run from one dated volume to a later one is accepted just if its years don't go backwards,
  whatever its issues (17). Finding its ends in the statement is only tested, as are other runs.
- A new offer goes to the lowest balance of the best holders, by the balances that the routing is
  given (5). An offer that's in a right place stays there.
- A cancel marks a claimed request, and closes a waiting or offered one. Any claimed request can be
  filled, in its lender's name (8 and 9).
- A load or a cataloger's edit leaves a record's gaps alone, whatever the two statements say (3).
- Taking a journal off marks its record and clears its title, and changes nothing else in it. A load or
  an edit then puts it back, with the statement that's given and all of its gaps.
- A report is refused as being about another issue only if it contradicts its request, or the series
  that the request takes at that library.
- `GET /requests` lists only a library's own requests, and `GET /lending` only those that are with it.
  Reading any other request by id gets the same answer as if it didn't exist.

### Checked on every change

A change isn't saved if one of these checks fails.

- The proved rules on who may change what, on recording and keeping gaps, and on claimed, filled and
  canceled requests are all checked as well.
- Each unclaimed request is with a best holder, by the routing's own test.
- A library with 1,000 unclaimed requests can't add another.

### Only tested

- Tests check what a statement means, including which ends are partial and which series each run is
  in, and which statements are flagged (4, 10, 11 and 16). They generate statements, and compare the
  answers with models that count issues one by one. None has come from a real catalog.
- Generated statements also have a list's years, a year after a colon, a thousands comma, or runs that
  count in different ways. Each has to be flagged or read rightly.
- No definite holder should rest on taking one numbering for the other (16). Tests generate shelves of
  a journal with both, in which it's known which issue each citation is.
- Tests check that the rule on series tells real ones apart, and which records are on the list of
  corrections. They generate journals with two series, with each gap and `lacks` known to be in one.
- Generated weeks at four libraries are compared with a plain model of their records, offers and
  balances. That covers counting balances and breaking ties (5), suggestions, and lapsing on time.
- A saved suggestion should leave other series alone (15). Seven statements are tried with about a
  hundred citations, each as the gap and as the request.
- Tests check that a journal that's off is out of its library's holdings, its corrections and the
  lookups. They also check that the lender of a claimed request for it can still fill it, get the
  credit, or pass it on (8 and 13).
- Tests check that valid requests are accepted, up to each limit on size, and that no other reply gives
  away an article or a lender's note. Balances do show every partner that a library has one more
  request in hand.
- Simulations try crashes and races. test/run.stet also runs the built server with 200 holders and
  1,000 requests for one journal.
