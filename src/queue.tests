// Runs generated days at a small consortium, and checks every offer against a plain model. The
// model is written from the spec, and knows each issue by name instead of reading any shorthand.
import json
import random
import server/scenarios { TestClient }
import ./scenes { act, ask, join, journal, load, log_in, place_of, with_server }

with scenarios

const codes: List<Text> = ["ash", "elm", "fir", "oak"]

type Partner = Int where 0 <= it <= 3
type Issue = Int where 1 <= it <= 2  // of v.7
type Said = held | doubted | lacking

type Step =
  | state(Partner, Said, Said)
  | garble(Partner)
  | request(Partner, Issue)
  | take_up(u8)
  | decline(u8)
  | report(u8)
  | find(Partner)

// `lender` is a partner, and `stage` is as the server names it.
data Asked {
  id: Text,
  borrower: Int,
  issue: Int,
  lender: Int? = none,
  stage: Text = "waiting",
  declined: List<Int> = [],
}

type Model {
  said: Map<(Int, Int), Said> = Map(),  // by partner and issue
  reported: Set<(Int, Int)> = Set(),
  requests: List<Asked> = [],
}

// 2 for a definite holder, 1 for an uncertain one, and 0 for one that mustn't be asked.
fn Model.rank(self, asked: Asked, partner: Int) -> Int {
  if partner == asked.borrower or asked.declined.has(partner) { return 0 }
  if @reported.has((partner, asked.issue)) { return 0 }
  match @said.get((partner, asked.issue)) else :lacking {
    :held => 2
    :doubted => 1
    :lacking => 0
  }
}

fn Model.balance(self, partner: Int) -> Int {
  @requests.count(asked => asked.lender == partner)
    - @requests.count(asked => asked.borrower == partner and asked.stage == "filled")
}

fn Model.settle(edit self) {
  for index in 0..@requests.size {
    asked = copy @requests[index]
    if asked.stage is "claimed" | "filled" { continue }
    ranks = List.filled_by(4, partner => @rank(asked, partner))
    best = [0, 1, 2, 3].filter(
      partner => ranks[partner] > 0 and ranks.all(rank => rank <= ranks[partner])
    )
    if asked.lender is some(lender) and best.has(lender) { continue }
    lender: Int? = best.min_by(partner => (@balance(partner), partner))
    @requests[index].lender = lender
    @requests[index].stage = if lender is none { "waiting" } else { "offered" }
  }
}

// One of the requests that a lender has in hand, and that lender.
fn Model.in_hand(self, choice: u8) -> (Int, Int)? {
  var found = List<(Int, Int)>()
  for index, asked in @requests {
    if asked.lender is some(lender) and asked.stage != "filled" { found.push((index, lender)) }
  }

  if found.is_empty() { none } else { found[choice % found.size] }
}

fn statement_for(issues: [Said]) -> Text {
  var statement = "v.3-19"
  for index, said in issues {
    if said is :doubted { statement.add("; v.7:no.{index + 1}?") }
    if said is :lacking { statement.add("; lacks v.7:no.{index + 1}") }
  }

  statement
}

// Takes the step in both the model and the server.
fn Model.take_step(edit self, step: Step, admin: TestClient, staff: [TestClient]) {
  match step {
    :state(partner, first, second) => {
      _ = load(admin, codes[partner], statement_for([first, second]))
      @said[(partner, 1)] = first
      @said[(partner, 2)] = second
    }
    :garble(partner) => {
      _ = load(admin, codes[partner], "v.3-19 lacks some")
      for issue in 1..=2 { @said[(partner, issue)] = :lacking }
    }
    :request(borrower, issue) => {
      citation = json.object().put("volume", 7).put("issue", issue).finish()
      @requests.push(Asked { id: ask(staff[borrower], citation).text_at("id"), borrower, issue })
    }
    :take_up(choice) => {
      (index, lender) = @in_hand(choice) else return
      edit asked = @requests[index]
      is_claimed = asked.stage == "claimed"
      expect act(staff[lender], asked.id, if is_claimed { "fill" } else { "claim" }).status() == 200
      asked.stage = if is_claimed { "filled" } else { "claimed" }
    }
    :decline(choice) => {
      (index, lender) = @in_hand(choice) else return
      expect act(staff[lender], @requests[index].id, "decline").status() == 204
      @requests[index].declined.push(lender)
      @release(index)
    }
    :report(choice) => {
      (index, lender) = @in_hand(choice) else return
      expect act(staff[lender], @requests[index].id, "missing").status() == 204
      @reported.add((lender, @requests[index].issue))
      @release(index)
    }
    :find(partner) => {
      if not [1, 2].any(issue => @reported.has((partner, issue))) { return }
      gaps = staff[partner].get("/holdings/{journal}")
      expect staff[partner].delete("/holdings/{journal}/gaps/{gaps.text_at("gaps.0.id")}").status()
        == 200
      _ = @reported.swap_remove((partner, gaps.int_at("gaps.0.citation.issue")))
    }
  }
}

fn Model.release(edit self, index: Int) {
  @requests[index].lender = none
  @requests[index].stage = "waiting"
}

fn random_step(edit rng: random.Rng) -> Step {
  (partner, choice) = (Partner(rng.below(4)), u8(rng.below(256)))
  match rng.below(16) {
    0..=3 => :state(partner, Said.all[rng.below(3)], Said.all[rng.below(3)])
    4 => :garble(partner)
    5..=7 => :request(partner, Issue(1 + rng.below(2)))
    8..=11 => :take_up(choice)
    12 => :decline(choice)
    13 => :report(choice)
    else => :find(partner)
  }
}

// Generated lists are too short to reach a busy queue, so this draws its steps from a seed.
test "every request is where the model says" (seed: u64) {
  set_time_limit(5m)
  with_server(() => {
    admin = log_in("admin")
    staff = codes.map(code => join(admin, code))
    var model = Model {}, rng = random.new(seed)
    for _ in 0..80 {
      model.take_step(random_step(edit rng), admin, staff)
      model.settle()
      for asked in model.requests {
        lender = if asked.lender is some(partner) { " {codes[partner]}" } else { "" }
        expect place_of(staff[asked.borrower], asked.id) == "{asked.stage}{lender}"
      }

      totals = admin.get("/libraries")
      for partner in 0..codes.size {
        expect totals.int_at("libraries.{partner}.balance") == model.balance(partner)
      }
    }
  })
}
