// A check of the built server, for what a simulation can't show: real sockets and files, and the
// largest requests. It runs in an empty folder, with the program's path in PROGRAM, a free port in
// PORT, and its address in URL.
import exec
import json { Json }
import settings
import unix
import web

data Login is Json { name: Text, password: Text }
data Session is Json { token: Text }
data Library is Json { code: Text, name: Text }
data Staffer is Json { name: Text, password: Text, duties: List<Text> }
data Row is Json { issn: Text, statement: Text }
data Load is Json { holdings: List<Row> }
data Report is Json { loaded: Int, flagged: List<Row> }
data Citation is Json { volume: Int, issue: Int }
data Gap is Json { citation: Citation }
data Saved is Json { gaps: List<Gap>, unreadable: json.Tree? }
data Total is Json { in_hand: Int }
data Totals is Json { libraries: List<Total> }

// Starts the server, and waits until it says that it's ready.
fn start() -> exec.Child {
  program = settings.program("PROGRAM") else panic("PROGRAM isn't set")
  options = exec.Start {
    output: :pipe,
    error: :inherit,
    overrides: exec.any_environment(),
    settings: [
      exec.EnvVar { name: "ADMIN_NAME", value: "admin" },
      exec.EnvVar { name: "ADMIN_PASSWORD", value: "admin password" },
    ],
  }

  :started(server) = exec.start(program, options) else panic("the server didn't start")
  if Exec.stream(server, :output)?.next() is none { panic("the server didn't start") }
  server
}

fn log_in(name: Str) -> web.Client {
  url = settings.url("URL") else panic("URL isn't set")
  var client = web.Client { site: web.site(url) }
  login = Login { name, password: "{name} password" }
  token = client.post_json<Session>("/login", json.encode(login)).token
  client.auth = web.bearer_from_secret(copy token, url)
  client
}

const library_count = 200
const journal = "0028-0836"

fn issn_for(number: Int) -> Text {
  digits = number.zero_pad(7)
  var sum = 0
  for index, digit in digits.bytes { sum += (8 - index) * (Int(digit) - Int('0')) }
  "{digits[..4]}-{digits[4..]}{Char("0123456789X"[(11 - sum % 11) % 11])}"
}

fn load(admin: web.Client, library: Str, rows: List<Row>) {
  report =
    admin.post_json<Report>("/libraries/{library}/holdings", json.encode(Load { holdings: rows }))
  if report.loaded != rows.size or not report.flagged.is_empty() { panic("a load went wrong") }
}

fn join(admin: web.Client, code: Str) -> web.Client {
  staffer = Staffer {
    name: code,
    password: "{code} password",
    duties: ["borrowing", "lending", "cataloging"],
  }

  _ = admin.post_json<json.Tree>("/libraries/{code}/staff", json.encode(staffer))
  log_in(code)
}

fn in_hand(admin: web.Client) -> List<Int> {
  admin.get_json<Totals>("/libraries").libraries.map(library => library.in_hand)
}

fn timed<E>(what: Str, work: fn() fails E) {
  started = Clock.monotonic()
  work()
  Console.print("{what}: {Clock.monotonic() - started}")
}

fn report_gap(lender: web.Client, volume: Int, issue: Int) {
  body = json.encode(Gap { citation: Citation { volume, issue } })
  _ = lender.post("/holdings/{journal}/gaps", :json(body))
}

fn main() {
  var server = start()
  admin = log_in("admin")

  // Every library is an uncertain holder of one journal, in twenty runs.
  runs = List.filled_by(20, i => "v.{i * 5 + 1}-{i * 5 + 4}?").join(",")
  for number in 0..library_count {
    library = Library { code: "lib{number}", name: "A library" }
    _ = admin.post_json<json.Tree>("/libraries", json.encode(library))
    load(admin, library.code, [Row { issn: journal, statement: runs }])
  }

  longest = "v.1" + ",v.1".repeat(999)
  rows = List.filled_by(1_000, i => Row { issn: issn_for(i), statement: longest })
  timed("the largest load", () => load(admin, "lib1", rows))

  (borrower, lender) = (join(admin, "lib0"), join(admin, "lib1"))
  timed("999 gaps", () => for issue in 1..=999 { report_gap(lender, 1, issue) })
  timed(
    "1,000 requests",
    () => for _ in 0..1_000 {
      _ = borrower.post_json<json.Tree>(
        "/requests",
        `{"issn":"0028-0836","citation":{"volume":97,"issue":1},"article":{"title":"On shelves"}}`,
      )
    },
  )

  definite: List<Row> = [Row { issn: journal, statement: "v.1-" }]
  timed("moving them all to a definite holder", () => load(admin, "lib1", definite))
  if in_hand(admin).max() != 1_000 { panic("the definite holder didn't get every request") }

  // Each gap is in either series, and has to be compared with the runs and the `lacks` of both.
  named =
    "v.1-" + ",1".repeat(980) + "; n.s. v.1 lacks v.1" + ",1".repeat(980) + "; lacks ser.1:v.1"
  timed("the longest named series", () => load(admin, "lib1", [
    Row { issn: journal, statement: named },
  ]))
  load(admin, "lib1", definite)
  timed("moving them all on by taking the journal off", () => {
    _ = admin.request("/libraries/lib1/holdings/{journal}", web.Request { method: "DELETE" })
  })

  if in_hand(admin).max() != 6 { panic("the requests didn't move on evenly") }
  load(admin, "lib1", definite)
  if in_hand(admin).max() != 1_000 { panic("the requests didn't come back with the journal") }
  timed("moving them all on for one more gap", () => report_gap(lender, 97, 1))

  // Neither the longest save nor the next one closes any of the 1,000 gaps.
  numbered = "no.1(1950)- lacks no.1(1950)" + ",1".repeat(1_980)
  timed(
    "a cataloger's saves",
    () => for statement in [numbered, "v.1-"] {
      body = json.object().put("statement", statement).finish()
      _ = lender.request("/holdings/{journal}", web.Request { method: "PUT", body: :json(body) })
      saved = lender.get_json<Saved>("/holdings/{journal}")
      if saved.gaps.size != 1_000 or saved.unreadable is not none { panic("a save went wrong") }
    },
  )

  _ = exec.stop(server, :kill, 0s)
  timed("a restart", () => server = start())
  timed("the longest pages", () => {
    for path in ["holdings", "corrections"] { _ = lender.get("/{path}?limit=200") }
    _ = borrower.get("/requests?limit=200")
  })

  // The requests are really on the disk, and are spread evenly over the other 198 libraries.
  counts = in_hand(admin)
  if counts.sum() != 1_000 or counts.max() != 6 { panic("the requests are lost or uneven") }

  // On Windows, :term is a kill.
  stopped = exec.stop(server, :term, 10s)
  if stopped is not :exited(0) and Process.system() is not :windows {
    panic("the server didn't stop cleanly")
  }
}
