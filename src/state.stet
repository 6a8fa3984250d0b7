// The stored data, and the rules that it follows. Rows are kept in memory, and each change is
// synced to a log on disk before its response is sent.
import server/saved_state { Tx }
import server/store
import ./article_request { ArticleRequest, Stage }
import ./promises
import ./record { Record }
import ./record_rules
import ./request_rules
import ./shelf { Shelf }
import ./suggestions

pub type LibraryCode = Text where is_library_code(it), "must be 1 to 32 of a-z, 0-9 and -"
pub type Name = Text where not it.is_blank() and it.size <= 500, "must be 1 to 500 bytes, not blank"

pub fn is_library_code(text: Str) -> Bool {
  1 <= text.size <= 32 and text.bytes.all(byte => byte is 'a'..='z' | '0'..='9' | '-')
}

pub data Library { name: Name }

pub type Duty = borrowing | lending | cataloging
pub type Duties = List<Duty> where 1 <= it.size <= 3, "must list 1 to 3 duties"
pub data Staffer { name: Text, library: Text, duties: Duties }
pub data StafferIndexes { library: store.Index<Text> }

pub StafferIndexes is store.Indexes<Text, Staffer> {
  fn add_keys(edit self, _id: Text, staffer: Staffer) { @library.add(staffer.library) }
}

pub data RecordIndexes { library: store.Index<Text>, to_correct: store.Index<Text> }

pub RecordIndexes is store.Indexes<(Text, Text), Record> {
  fn add_keys(edit self, key: (Text, Text), record: Record) {
    if record.is_taken_off { return }
    (_, library) = key
    @library.add(library)
    if suggestions.needs_correction(record) { @to_correct.add(library) }
  }
}

pub data RequestIndexes {
  borrower: store.Index<Text>,
  borrower_stage: store.Index<(Text, Text)>,
  lender_stage: store.Index<(Text, Text)>,
  unclaimed: store.Index<Text>,  // by ISSN
  lapses: store.Due,
}

pub RequestIndexes is store.Indexes<Text, ArticleRequest> {
  fn add_keys(edit self, _id: Text, request: ArticleRequest) {
    @borrower.add(request.borrower)
    @borrower_stage.add((request.borrower, request.stage().name))
    if request.lender() is some(lender) { @lender_stage.add((lender, request.stage().name)) }
    if request.is_unclaimed() { @unclaimed.add(request.issn) }
    if request.status is :offered(turn) | :claimed(turn) { @lapses.add(turn.lapses_at) }
  }
}

pub type State {
  // By code.
  pub libraries: store.Table<Text, Library> = store.Table(),

  // By member id.
  pub staff: store.Table<Text, Staffer, store.InMemory, StafferIndexes> = store.Table(),

  // By ISSN and library.
  pub records: store.Table<(Text, Text), Record, store.InMemory, RecordIndexes> = store.Table(),

  // By id, which is the order in which they were made.
  pub requests: store.Table<Text, ArticleRequest, store.InMemory, RequestIndexes> = store.Table(),
}

pub State is store.Tables

pub const database = saved_state.Database<State>.new()

// The role of the consortium's own accounts. Everyone who works at a library has role 0.
pub const consortium_role = 1

pub fn State.acts_for(self, user_id: Str, library: Str, duty: Duty) -> Bool {
  // The rules and the routes both call this, so only this claim would notice a slip in it.
  claim result
    == (@staff.row(user_id) is some(staffer)
      and staffer.library == library
      and any held in staffer.duties { held == duty })

  @staff.get(user_id) is some(staffer) and staffer.library == library and staffer.duties.has(duty)
}

// A library's record of a journal, unless that has been taken off its holdings.
pub fn State.listed_record(self, issn: Str, library: Str) -> Record? {
  record = try @records.get((issn, library))
  if record.is_taken_off { none } else { record }
}

// A shelf for each library that has a record of the journal, in the order of their codes.
pub fn State.shelves(self, issn: Str) -> List<Shelf> {
  claim promises.are_shelves_of(result, @records.contents(), issn)

  var shelves = List<Shelf>()
  for row in @records.all().under(issn) {
    invariant every shelf in shelves {
      promises.shelf_at(@records.contents(), issn, shelf.library) == shelf
    }

    invariant every library: Text {
      if @records.row((issn, library)) is not none {
        shelves.any(shelf => shelf.library == library) or _rest.rows_left().has((issn, library))
      }
    }

    shelves.push(Shelf(row.key().1, row.value()))
  }

  shelves
}

// How many of a library's own requests are at this stage.
pub fn State.borrowing_count(self, library: Str, stage: Stage) -> Int {
  @requests.count_by(it => it.borrower_stage, (library, stage.name))
}

// How many requests are with a library at this stage.
pub fn State.lending_count(self, library: Str, stage: Stage) -> Int {
  @requests.count_by(it => it.lender_stage, (library, stage.name))
}

pub fn State.in_hand_count(self, library: Str) -> Int {
  @lending_count(library, :offered) + @lending_count(library, :claimed)
}

// What a library has given, less what it has received. The requests that it has in hand count as
// given, or a burst of them would all go to one library.
pub fn State.balance(self, library: Str) -> Int {
  @lending_count(library, :filled) + @in_hand_count(library) - @borrowing_count(library, :filled)
}

pub fn State.unclaimed_count(self, library: Str) -> Int {
  @borrowing_count(library, :waiting) + @borrowing_count(library, :offered)
}

pub State is saved_state.Stored {
  keeps_members = true

  // This runs after every change, whichever route or job made it. If a rule is broken, nothing is
  // saved.
  fn rules(before: State, after: State, edit tx: Tx) {
    // A new table won't compile until it's listed here.
    State { libraries, staff, records: _, requests: _ } = after

    // This never runs. It's proved for every route and job, apart from the tests that break rules.
    if not tx.skips_proof {
      proved require if promises.are_kept(before) { promises.are_kept(after) }
    }

    is_consortium = tx.role >= consortium_role
    by_consortium = libraries.all_changes(before.libraries, (_, _, _) => is_consortium)
      and staff.all_changes(before.staff, (_, _, _) => is_consortium)
    kept_by_consortium =
      tx.keeps_rule("only the consortium manages libraries and staff", by_consortium)
    proved require kept_by_consortium

    // ## Records

    by_owner = tx.keeps_rule(
      "only its library or the consortium changes a record",
      record_rules.only_owner_changes_them(before, after, tx),
    )
    proved require by_owner

    rightly_listed = tx.keeps_rule(
      "only the consortium takes a journal off, and only it or the cataloger puts it back",
      record_rules.only_consortium_takes_them_off(before, after, tx),
    )
    proved require rightly_listed

    by_cataloger = tx.keeps_rule(
      "only its library's cataloger closes a gap",
      record_rules.only_cataloger_closes_gaps(before, after, tx),
    )
    proved require by_cataloger

    only_gap_changes = tx.keeps_rule(
      "closing a gap changes nothing else in its record",
      record_rules.closing_a_gap_changes_nothing_else(before, after),
    )
    proved require only_gap_changes

    // ## Requests

    stays_closed = tx.keeps_rule(
      "a filled or canceled request never changes",
      request_rules.stay_closed(before, after),
    )
    proved require stays_closed

    by_lender = tx.keeps_rule(
      "only the library that it's offered to claims a request, and then fills it",
      request_rules.only_lender_claims_and_fills(before, after, tx),
    )
    proved require by_lender

    stays_the_same = tx.keeps_rule(
      "a request is never lost, or turned into another",
      request_rules.stay_the_same_requests(before, after),
    )
    proved require stays_the_same

    by_borrower = tx.keeps_rule(
      "only its borrower makes, cancels or retries a request",
      request_rules.only_borrower_makes_cancels_or_retries(before, after, tx),
    )
    proved require by_borrower

    stays_canceled = tx.keeps_rule(
      "a request that's being canceled is never offered again",
      request_rules.stay_canceled(before, after),
    )
    proved require stays_canceled

    own_pass = tx.keeps_rule(
      "only its lender passes a request on, until its time is up",
      request_rules.only_lender_passes_on(before, after, tx),
    )
    proved require own_pass

    recorded = tx.keeps_rule(
      "a report of a missing issue records its gap",
      request_rules.reports_record_their_gaps(before, after),
    )
    proved require recorded

    // ## Requests, where the rule is checked but not proved

    tx.guard_rule(
      "an unclaimed request is with a best holder, if there is one",
      request_rules.are_well_routed(before, after),
    )

    tx.guard_rule(
      "a library can't add to 1,000 unclaimed requests",
      request_rules.are_within_quota(before, after),
      message: "Your library has 1,000 unclaimed requests. Cancel some first.",
    )
  }
}
