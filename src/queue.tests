// Runs generated days at a small consortium, and checks every offer against a plain model. The
// model is written from the spec, and plain_records.tests has its holdings.
import json
import random
import time
import server/scenarios { TestClient, kill, start, wait }
import ./citation { Citation }
import ./plain_records {
  PlainRecord, Stated, issns, random_citation, random_statement, with_details,
}
import ./scenes { LoadRow, act, join, load_row, log_in, with_server }

with scenarios

const codes: List<Text> = ["ash", "elm", "fir", "oak"]

// `lender` is a partner, and `stage` is as the server names it.
data Asked {
  id: Text,
  borrower: Int,
  journal: Int,
  cited: Citation,
  lender: Int? = none,
  stage: Text = "waiting",
  declined: List<Int> = [],  // or let it lapse
  missed: List<(Int, Citation)> = [],
  is_unwanted: Bool = false,  // canceled since it was claimed
  lapses_at: Moment? = none,  // as the server gave it, once this turn has been seen
}

type Key = (Int, Int)  // a partner and a journal

type Model {
  admin: TestClient,
  staff: List<TestClient>,
  records: Map<Key, PlainRecord> = Map(),
  requests: List<Asked> = [],
}

// 2 for a definite holder, 1 for an uncertain one, and 0 for one that mustn't be asked.
fn Model.rank(self, asked: Asked, partner: Int) -> Int {
  record = @records.get((partner, asked.journal)) else return 0
  if partner == asked.borrower or asked.declined.has(partner) { return 0 }
  if asked.missed.any(((lender, gap)) => lender == partner and record.rank(gap) == 0) { return 0 }
  record.rank(asked.cited)
}

fn Model.balance(self, partner: Int) -> Int {
  @requests.count(asked => asked.lender == partner)
    - @requests.count(asked => asked.borrower == partner and asked.stage == "filled")
}

fn Model.settle(edit self) {
  for index in 0..@requests.size {
    asked = copy @requests[index]
    if asked.stage is not "waiting" | "offered" { continue }
    ranks = List.filled_by(4, partner => @rank(asked, partner))
    best = [0, 1, 2, 3].filter(
      partner => ranks[partner] > 0 and ranks.all(rank => rank <= ranks[partner])
    )
    if asked.lender is some(lender) and best.has(lender) { continue }
    lender: Int? = best.min_by(partner => (@balance(partner), partner))
    @move(index, if lender is none { "waiting" } else { "offered" }, lender)
  }
}

fn Model.move(edit self, index: Int, stage: Str, lender: Int? = none) {
  edit asked = @requests[index]
  (asked.stage, asked.lender, asked.lapses_at) = (stage, lender, none)
}

fn Model.end_turn(edit self, index: Int) {
  @move(index, if @requests[index].is_unwanted { "canceled" } else { "waiting" })
}

// Ends the turns whose time is up, earliest first.
fn Model.lapse(edit self, now: Moment) {
  var due = List<(Moment, Int)>()
  for index, asked in @requests {
    if asked.lapses_at is some(at) and at <= now { due.push((at, index)) }
  }

  for (_, index) in due.sorted() {
    @requests[index].declined.push(@requests[index].lender else panic("a turn has a lender"))
    @end_turn(index)
    @settle()
  }
}

// One of the requests that fit, and its position.
fn Model.pick(self, choice: u8, fits: fn(Asked) -> Bool) -> (Int, Asked)? {
  var found = List<(Int, Asked)>()
  for index, asked in @requests {
    if fits(asked) { found.push((index, asked)) }
  }

  if found.is_empty() { none } else { found[choice % found.size] }
}

// One of the requests that a lender has in hand, and that lender.
fn Model.in_hand(self, choice: u8) -> (Int, Int)? {
  (index, asked) = try @pick(choice, asked => asked.stage is "offered" | "claimed")
  (index, try asked.lender)
}

// One of the records that fit, and haven't been taken off.
fn Model.pick_record(self, choice: u8, fits: fn(PlainRecord) -> Bool) -> Key? {
  found = @records.keys().filter(key => not @records[key].is_off and fits(@records[key]))
  if found.is_empty() { none } else { found[choice % found.size] }
}

// ## Steps, which are taken in both the model and the server

fn Model.load(edit self, key: Key, stated: Stated) {
  _ = load_row(@admin, codes[key.0], LoadRow { issn: issns[key.1], statement: stated.text() })
  @records.get_or_insert(key, PlainRecord { stated }).load(stated)
  @compare_record(key)
}

fn Model.correct(edit self, key: Key, stated: Stated) {
  body = json.object().put("statement", stated.text()).finish()
  expect @staff[key.0].put("/holdings/{issns[key.1]}", body).status() == 200
  @records.get_or_insert(key, PlainRecord { stated }).correct(stated)
  @compare_record(key)
}

fn Model.add_gap(edit self, key: Key, gap: Citation) {
  _ = @records[key].gaps.push_unique(gap)
  @compare_record(key)
}

// Takes a journal off, or if it's off already, may put it back with the last statement loaded.
fn Model.take_off(edit self, edit rng: random.Rng) {
  // Few requests are claimed at any time, so half of these look for the lender of one.
  claimed = @pick(u8(rng.below(256)), asked => asked.stage == "claimed")
  key = if rng.below(2) == 0 and claimed is some((_, asked)) and asked.lender is some(lender) {
    (lender, asked.journal)
  } else {
    (rng.below(4), random_journal(edit rng))
  }

  was_on = @records.get(key)?.is_off == false
  expect @admin.delete("/libraries/{codes[key.0]}/holdings/{issns[key.1]}").status()
    == if was_on { 204 } else { 404 }
  if was_on {
    @records[key].is_off = true
    @compare_record(key)
  } else if @records.get(key)?.last_loaded is some(stated) {
    @load(key, stated)
  }
}

fn Model.change_a_record(edit self, edit rng: random.Rng) {
  choice = u8(rng.below(256))
  any_key = (rng.below(4), random_journal(edit rng))
  match rng.below(12) {
    0..=2 => @load(any_key, random_statement(edit rng, any_key.1))
    3 => {
      key = @pick_record(choice, record => record.last_loaded != record.stated) else return
      @load(key, copy @records[key].last_loaded else return)
    }
    4..=5 => {
      key = @pick_record(choice, record => record.gaps.size > 0) else any_key
      @correct(key, random_statement(edit rng, key.1))
    }
    6..=7 => {
      key = @pick_record(choice, record => record.suggestion() is not none) else return
      @correct(key, @records[key].suggestion() else panic("it was picked for its suggestion"))
    }
    8..=9 => {
      // The cataloger takes out a remark, and may put another in its place.
      key = @pick_record(choice, record => record.gaps.size > 0 and record.stated.remarks.size > 0)
        else return
      var stated = copy @records[key].stated
      _ = stated.remarks.pop()
      if rng.below(2) == 0 {
        stated.remarks.append(random_statement(edit rng, key.1).remarks)
      }

      @correct(key, stated)
    }
    10 => {
      key = @pick_record(choice, _ => true) else return
      gap = random_citation(edit rng, key.1)
      body = json.object().put("citation", gap).finish()
      expect @staff[key.0].post("/holdings/{issns[key.1]}/gaps", body).status() == 204
      @add_gap(key, gap)
    }
    else => {
      key = @pick_record(choice, record => record.gaps.size > 0) else return
      (path, index) = ("/holdings/{issns[key.1]}", rng.below(@records[key].gaps.size))
      id = @staff[key.0].get(path).text_at("gaps.{index}.id")
      expect @staff[key.0].delete("{path}/gaps/{id}").status() == 200
      _ = @records[key].gaps.remove(index)
      @compare_record(key)
    }
  }
}

fn Model.act_as_borrower(edit self, edit rng: random.Rng) {
  choice = u8(rng.below(256))
  match rng.below(6) {
    0 => {
      // Few requests are claimed at any time, so half of the cancels look for one that is.
      wants_claimed = rng.below(2) == 0
      (index, asked) = @pick(choice, asked => wants_claimed and asked.stage == "claimed")
        else @pick(choice, _ => true)
        else return
      is_closed = asked.stage is "filled" | "canceled"
      expect act(@staff[asked.borrower], asked.id, "cancel").status()
        == if is_closed { 409 } else { 200 }
      if asked.stage == "claimed" {
        @requests[index].is_unwanted = true
      } else if not is_closed {
        @move(index, "canceled")
      }
    }
    1 => {
      (index, asked) =
        @pick(choice, asked => asked.declined.size + asked.missed.size > 0) else return
      is_waiting = asked.stage == "waiting"
      expect act(@staff[asked.borrower], asked.id, "retry").status()
        == if is_waiting { 200 } else { 409 }
      if is_waiting { @requests[index].declined.clear() }
    }
    else => {
      (borrower, journal) = (rng.below(4), random_journal(edit rng))
      cited = random_citation(edit rng, journal)
      body = json.object()
        .put("issn", issns[journal])
        .put("citation", cited)
        .object("article", json.object().put("title", "On shelves"))
      id = @staff[borrower].post("/requests", body.finish()).text_at("id")
      @requests.push(Asked { id, borrower, journal, cited })
    }
  }
}

fn Model.act_as_lender(edit self, edit rng: random.Rng) {
  (index, lender) = @in_hand(u8(rng.below(256))) else return
  asked = copy @requests[index]
  match rng.below(7) {
    0 => {
      expect act(@staff[lender], asked.id, "decline").status() == 204
      @requests[index].declined.push(lender)
      @end_turn(index)
    }
    1..=2 => {
      gap = with_details(edit rng, asked.cited)
      details = if gap == asked.cited { "\{}" } else { json.encode(gap) }
      expect act(@staff[lender], asked.id, "missing", details).status() == 204
      @requests[index].missed.push((lender, gap))
      @end_turn(index)
      @add_gap((lender, asked.journal), gap)
    }
    else => {
      (action, stage) = if asked.stage == "claimed" {
        ("fill", "filled")
      } else {
        ("claim", "claimed")
      }

      expect act(@staff[lender], asked.id, action).status() == 200
      @move(index, stage, lender)
    }
  }
}

fn Model.take_step(edit self, edit rng: random.Rng) {
  match rng.below(26) {
    0..=8 => @change_a_record(edit rng)
    9..=14 => @act_as_borrower(edit rng)
    15..=20 => @act_as_lender(edit rng)
    21..=22 => @take_off(edit rng)
    23..=24 => {
      wait(85h)  // too short for a request to lapse twice
      @lapse(Clock.now())

      // Sessions end after 30 days.
      (@admin, @staff) = (log_in("admin"), codes.map(code => log_in(code)))
    }
    else => {
      kill()
      start([])
    }
  }
}

fn random_journal(edit rng: random.Rng) -> Int {
  if rng.below(4) == 0 { 1 } else { 0 }
}

// ## Comparing the two

fn Model.compare_record(self, key: Key) {
  (record, issn) = (@records[key], issns[key.1])
  expect @staff[key.0].get("/holdings").contains(issn) != record.is_off
  if record.is_off {
    expect @staff[key.0].get("/holdings/{issn}").status() == 404
    expect not @staff[key.0].get("/corrections").contains(issn)
    return
  }

  shown = json.parse(@staff[key.0].get("/holdings/{issn}").body)
  expect shown.at("statement").text() == record.stated.text()
  expect shown.at("gaps").items().map(gap => gap.at("citation").decode<Citation>()) == record.gaps
  expect shown.at("suggested_statement").opt_text() == record.suggestion()?.text()

  is_listed = record.stated.is_flagged() or record.suggestion() is not none
  expect @staff[key.0].get("/corrections").contains(issn) == is_listed
}

// Compares each request and balance with the server's, after a step that began at `began`.
fn Model.compare(edit self, began: Moment) {
  for edit asked in @requests {
    shown = json.parse(@staff[asked.borrower].get("/requests/{asked.id}").body)
    expect shown.at("status").text() == asked.stage
    expect shown.at("lender").opt_text() == asked.lender.map(partner => codes[partner])
    is_stopping = asked.is_unwanted and asked.stage == "claimed"
    expect shown.at("cancel_requested").opt_bool() == if is_stopping { some(true) } else { none }
    lender = asked.lender else continue
    if asked.stage == "filled" { continue }
    rank = @records.get((lender, asked.journal))?.rank(asked.cited) else 0
    expect shown.at("coverage").text() == ["absent", "uncertain", "definite"][rank]

    // A new turn has its full time, and an old one keeps its deadline.
    lapses_at = time.parse(shown.at("lapses_at").text()) else panic("it isn't a time")
    turn_began = lapses_at - if asked.stage == "offered" { 4 * 24h } else { 14 * 24h }
    expect if asked.lapses_at is some(known) {
      lapses_at == known
    } else {
      began.ms() <= turn_began.ms() <= Clock.now().ms()  // The store keeps whole milliseconds.
    }

    asked.lapses_at = lapses_at
  }

  totals = @admin.get("/libraries")
  for partner in 0..codes.size {
    expect totals.int_at("libraries.{partner}.balance") == @balance(partner)
  }
}

// Generated lists are too short to reach a busy queue, so this draws its steps from a seed.
test "every request is where the model says" (seed: u64) {
  set_time_limit(5m)
  with_server(() => {
    admin = log_in("admin")
    var model = Model { admin, staff: codes.map(code => join(admin, code)) }, rng = random.new(seed)
    for _ in 0..130 {
      began = Clock.now()
      model.take_step(edit rng)
      model.settle()
      model.compare(began)
    }
  })
}
