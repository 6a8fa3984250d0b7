test "a gap stays, whichever statement a cataloger replaces with whichever" {
  statements = [
    "v.3-19",
    "v.3-19 lacks v.7",
    "v.3-19 lacks v.7?",
    "v.3-19 lacks v.7:no.2",
    "v.3-19 lacks v.7:no.1-12",
    "v.3-6, v.7 incomplete, v.8-19",
    "v.3-19 (1990-2006) lacks 1994",
    "1990-2006 lacks 1994:spring",
    "v.1-30; n.s. v.1-20 lacks v.7",
    "v.8-19",
    "none",
    "v.3-19 and",
  ]
  cited = each(Citation { volume: 7, issue: 2 }, Citation { volume: 7 }, Citation { year: 1994 })
  var record = Record { statement: Statement(each(statements)) }
  record.report(Gap { id: "gap", cited, reported_at: Moment.epoch() })
  record.correct(Statement(each(statements)))
  expect record.has_gap(cited)
}
