// Runs generated days at a small consortium, and checks every offer against a plain model. The
// model is written from the spec, and knows each issue by name instead of reading any shorthand.
import json
import random
import time
import server/scenarios { TestClient, kill, start, wait }
import ./scenes { act, ask, join, journal, load, log_in, with_server }

with scenarios

const codes: List<Text> = ["ash", "elm", "fir", "oak"]

type Partner = Int where 0 <= it <= 3
type Issue = Int where 1 <= it <= 2  // of v.7
type Said = held | doubted | lacking

type Step =
  | state(Partner, Said, Said)
  | garble(Partner)
  | request(Partner, Issue)
  | take_up(u8)
  | decline(u8)
  | report(u8)
  | find(Partner)
  | cancel(u8)
  | retry(u8)
  | wait_days
  | crash

// `lender` is a partner, and `stage` is as the server names it.
data Asked {
  id: Text,
  borrower: Int,
  issue: Int,
  lender: Int? = none,
  stage: Text = "waiting",
  declined: List<Int> = [],   // or let it lapse
  lapses_at: Moment? = none,  // as the server gave it, once this turn has been seen
}

type Model {
  said: Map<(Int, Int), Said> = Map(),  // by partner and issue
  reported: Set<(Int, Int)> = Set(),
  requests: List<Asked> = [],
}

// 2 for a definite holder, 1 for an uncertain one, and 0 for one that mustn't be asked.
fn Model.rank(self, asked: Asked, partner: Int) -> Int {
  if partner == asked.borrower or asked.declined.has(partner) { return 0 }
  if @reported.has((partner, asked.issue)) { return 0 }
  match @said.get((partner, asked.issue)) else :lacking {
    :held => 2
    :doubted => 1
    :lacking => 0
  }
}

fn Model.balance(self, partner: Int) -> Int {
  @requests.count(asked => asked.lender == partner)
    - @requests.count(asked => asked.borrower == partner and asked.stage == "filled")
}

fn Model.settle(edit self) {
  for index in 0..@requests.size {
    asked = copy @requests[index]
    if asked.stage is not "waiting" | "offered" { continue }
    ranks = List.filled_by(4, partner => @rank(asked, partner))
    best = [0, 1, 2, 3].filter(
      partner => ranks[partner] > 0 and ranks.all(rank => rank <= ranks[partner])
    )
    if asked.lender is some(lender) and best.has(lender) { continue }
    lender: Int? = best.min_by(partner => (@balance(partner), partner))
    @move(index, if lender is none { "waiting" } else { "offered" }, lender)
  }
}

fn Model.move(edit self, index: Int, stage: Str, lender: Int? = none) {
  edit asked = @requests[index]
  (asked.stage, asked.lender, asked.lapses_at) = (stage, lender, none)
}

// Ends the turns whose time is up, earliest first.
fn Model.lapse(edit self, now: Moment) {
  var due = List<(Moment, Int)>()
  for index, asked in @requests {
    if asked.lapses_at is some(at) and at <= now { due.push((at, index)) }
  }

  for (_, index) in due.sorted() {
    @requests[index].declined.push(@requests[index].lender else panic("a turn has a lender"))
    @move(index, "waiting")
    @settle()
  }
}

// One of the requests that fit, and its position.
fn Model.pick(self, choice: u8, fits: fn(Asked) -> Bool) -> (Int, Asked)? {
  var found = List<(Int, Asked)>()
  for index, asked in @requests {
    if fits(asked) { found.push((index, asked)) }
  }

  if found.is_empty() { none } else { found[choice % found.size] }
}

// One of the requests that a lender has in hand, and that lender.
fn Model.in_hand(self, choice: u8) -> (Int, Int)? {
  (index, asked) = try @pick(choice, asked => asked.stage is "offered" | "claimed")
  (index, try asked.lender)
}

fn statement_for(issues: [Said]) -> Text {
  var statement = "v.3-19"
  for index, said in issues {
    if said is :doubted { statement.add("; v.7:no.{index + 1}?") }
    if said is :lacking { statement.add("; lacks v.7:no.{index + 1}") }
  }

  statement
}

// Takes the step in both the model and the server.
fn Model.take_step(edit self, step: Step, admin: TestClient, staff: [TestClient]) {
  match step {
    :state(partner, first, second) => {
      _ = load(admin, codes[partner], statement_for([first, second]))
      @said[(partner, 1)] = first
      @said[(partner, 2)] = second
    }
    :garble(partner) => {
      _ = load(admin, codes[partner], "v.3-19 lacks some")
      for issue in 1..=2 { @said[(partner, issue)] = :lacking }
    }
    :request(borrower, issue) => {
      citation = json.object().put("volume", 7).put("issue", issue).finish()
      @requests.push(Asked { id: ask(staff[borrower], citation).text_at("id"), borrower, issue })
    }
    :take_up(choice) => {
      (index, lender) = @in_hand(choice) else return
      (action, stage) = if @requests[index].stage == "claimed" {
        ("fill", "filled")
      } else {
        ("claim", "claimed")
      }

      expect act(staff[lender], @requests[index].id, action).status() == 200
      @move(index, stage, lender)
    }
    :decline(choice) => {
      (index, lender) = @in_hand(choice) else return
      expect act(staff[lender], @requests[index].id, "decline").status() == 204
      @requests[index].declined.push(lender)
      @move(index, "waiting")
    }
    :report(choice) => {
      (index, lender) = @in_hand(choice) else return
      expect act(staff[lender], @requests[index].id, "missing").status() == 204
      @reported.add((lender, @requests[index].issue))
      @move(index, "waiting")
    }
    :find(partner) => {
      if not [1, 2].any(issue => @reported.has((partner, issue))) { return }
      gaps = staff[partner].get("/holdings/{journal}")
      expect staff[partner].delete("/holdings/{journal}/gaps/{gaps.text_at("gaps.0.id")}").status()
        == 200
      _ = @reported.swap_remove((partner, gaps.int_at("gaps.0.citation.issue")))
    }
    :cancel(choice) => {
      (index, asked) = @pick(choice, _ => true) else return
      is_closed = asked.stage is "filled" | "canceled"
      expect act(staff[asked.borrower], asked.id, "cancel").status()
        == if is_closed { 409 } else { 200 }
      if not is_closed { @move(index, "canceled") }
    }
    :retry(choice) => {
      (index, asked) = @pick(choice, asked => not asked.declined.is_empty()) else return
      is_waiting = asked.stage == "waiting"
      expect act(staff[asked.borrower], asked.id, "retry").status()
        == if is_waiting { 200 } else { 409 }
      if is_waiting { @requests[index].declined.clear() }
    }
    :wait_days => {
      wait(85h)  // too short for a request to lapse twice
      @lapse(Clock.now())
    }
    :crash => {
      kill()
      start([])
    }
  }
}

// Compares each request and balance with the server's, after a step that began at `began`.
fn Model.compare(edit self, admin: TestClient, staff: [TestClient], began: Moment) {
  for edit asked in @requests {
    shown = json.parse(staff[asked.borrower].get("/requests/{asked.id}").body)
    expect shown.at("status").text() == asked.stage
    expect shown.at("lender").opt_text() == asked.lender.map(partner => codes[partner])
    if asked.stage is not "offered" | "claimed" { continue }

    // A new turn has its full time, and an old one keeps its deadline.
    lapses_at = time.parse(shown.at("lapses_at").text()) else panic("it isn't a time")
    turn_began = lapses_at - if asked.stage == "offered" { 4 * 24h } else { 14 * 24h }
    expect if asked.lapses_at is some(known) {
      lapses_at == known
    } else {
      began.ms() <= turn_began.ms() <= Clock.now().ms()  // The store keeps whole milliseconds.
    }

    asked.lapses_at = lapses_at
  }

  totals = admin.get("/libraries")
  for partner in 0..codes.size {
    expect totals.int_at("libraries.{partner}.balance") == @balance(partner)
  }
}

fn random_step(edit rng: random.Rng) -> Step {
  (partner, choice) = (Partner(rng.below(4)), u8(rng.below(256)))
  match rng.below(21) {
    0..=3 => :state(partner, Said.all[rng.below(3)], Said.all[rng.below(3)])
    4 => :garble(partner)
    5..=7 => :request(partner, Issue(1 + rng.below(2)))
    8..=11 => :take_up(choice)
    12 => :decline(choice)
    13 => :report(choice)
    14..=15 => :find(partner)
    16 => :cancel(choice)
    17 => :retry(choice)
    18..=19 => :wait_days
    else => :crash
  }
}

// Generated lists are too short to reach a busy queue, so this draws its steps from a seed.
test "every request is where the model says" (seed: u64) {
  set_time_limit(5m)
  with_server(() => {
    var admin = log_in("admin")
    var staff = codes.map(code => join(admin, code))
    var model = Model {}, rng = random.new(seed)
    for _ in 0..100 {
      (began, step) = (Clock.now(), random_step(edit rng))
      model.take_step(step, admin, staff)

      // Sessions end after 30 days.
      if step is :wait_days {
        (admin, staff) = (log_in("admin"), codes.map(code => log_in(code)))
      }

      model.settle()
      model.compare(admin, staff, began)
    }
  })
}
