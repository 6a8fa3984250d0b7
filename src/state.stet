// The stored data, and the rules that it follows. Rows are kept in memory, and each change is
// synced to a log on disk before its response is sent.
import server/saved_state { Tx }
import server/store
import ./article_request { ArticleRequest, Pass, Stage }
import ./promises
import ./record { Record }
import ./routing
import ./shelf { Shelf }
import ./suggestions

pub type LibraryCode = Text where is_library_code(it), "must be 1 to 32 of a-z, 0-9 and -"
pub type Name = Text where not it.is_blank() and it.size <= 500, "must be 1 to 500 bytes, not blank"

pub fn is_library_code(text: Str) -> Bool {
  1 <= text.size <= 32 and text.bytes.all(byte => byte is 'a'..='z' | '0'..='9' | '-')
}

pub data Library { name: Name }

pub type Duty = borrowing | lending | cataloging
pub type Duties = List<Duty> where 1 <= it.size <= 3, "must list 1 to 3 duties"
pub data Staffer { name: Text, library: Text, duties: Duties }
pub data StafferIndexes { library: store.Index<Text> }

pub StafferIndexes is store.Indexes<Text, Staffer> {
  fn add_keys(edit self, _id: Text, staffer: Staffer) { @library.add(staffer.library) }
}

pub data RecordIndexes { library: store.Index<Text>, to_correct: store.Index<Text> }

pub RecordIndexes is store.Indexes<(Text, Text), Record> {
  fn add_keys(edit self, key: (Text, Text), record: Record) {
    if record.is_taken_off { return }
    (_, library) = key
    @library.add(library)
    if suggestions.needs_correction(record) { @to_correct.add(library) }
  }
}

pub data RequestIndexes {
  borrower: store.Index<Text>,
  borrower_stage: store.Index<(Text, Text)>,
  lender_stage: store.Index<(Text, Text)>,
  unclaimed: store.Index<Text>,  // by ISSN
  lapses: store.Due,
}

pub RequestIndexes is store.Indexes<Text, ArticleRequest> {
  fn add_keys(edit self, _id: Text, request: ArticleRequest) {
    @borrower.add(request.borrower)
    @borrower_stage.add((request.borrower, request.stage().name))
    if request.lender() is some(lender) { @lender_stage.add((lender, request.stage().name)) }
    if request.is_unclaimed() { @unclaimed.add(request.issn) }
    if request.status is :offered(turn) | :claimed(turn) { @lapses.add(turn.lapses_at) }
  }
}

pub type State {
  // By code.
  pub libraries: store.Table<Text, Library> = store.Table(),

  // By member id.
  pub staff: store.Table<Text, Staffer, store.InMemory, StafferIndexes> = store.Table(),

  // By ISSN and library.
  pub records: store.Table<(Text, Text), Record, store.InMemory, RecordIndexes> = store.Table(),

  // By id, which is the order in which they were made.
  pub requests: store.Table<Text, ArticleRequest, store.InMemory, RequestIndexes> = store.Table(),
}

pub State is store.Tables

pub const database = saved_state.Database<State>.new()

// The role of the consortium's own accounts. Everyone who works at a library has role 0.
pub const consortium_role = 1

pub fn State.acts_for(self, user_id: Str, library: Str, duty: Duty) -> Bool {
  // The rules and the routes both call this, so only this claim would notice a slip in it.
  claim result
    == (@staff.row(user_id) is some(staffer)
      and staffer.library == library
      and any held in staffer.duties { held == duty })

  @staff.get(user_id) is some(staffer) and staffer.library == library and staffer.duties.has(duty)
}

// A library's record of a journal, unless that has been taken off its holdings.
pub fn State.listed_record(self, issn: Str, library: Str) -> Record? {
  record = try @records.get((issn, library))
  if record.is_taken_off { none } else { record }
}

// A shelf for each library that has a record of the journal, in the order of their codes.
pub fn State.shelves(self, issn: Str) -> List<Shelf> {
  claim promises.are_shelves_of(result, @records.contents(), issn)

  var shelves = List<Shelf>()
  for row in @records.all().under(issn) {
    invariant every shelf in shelves {
      promises.shelf_at(@records.contents(), issn, shelf.library) == shelf
    }

    invariant every library: Text {
      if @records.row((issn, library)) is not none {
        shelves.any(shelf => shelf.library == library) or _rest.rows_left().has((issn, library))
      }
    }

    shelves.push(Shelf(row.key().1, row.value()))
  }

  shelves
}

// How many of a library's own requests are at this stage.
pub fn State.borrowing_count(self, library: Str, stage: Stage) -> Int {
  @requests.count_by(it => it.borrower_stage, (library, stage.name))
}

// How many requests are with a library at this stage.
pub fn State.lending_count(self, library: Str, stage: Stage) -> Int {
  @requests.count_by(it => it.lender_stage, (library, stage.name))
}

pub fn State.in_hand_count(self, library: Str) -> Int {
  @lending_count(library, :offered) + @lending_count(library, :claimed)
}

// What a library has given, less what it has received. The requests that it has in hand count as
// given, or a burst of them would all go to one library.
pub fn State.balance(self, library: Str) -> Int {
  @lending_count(library, :filled) + @in_hand_count(library) - @borrowing_count(library, :filled)
}

fn State.unclaimed_count(self, library: Str) -> Int {
  @borrowing_count(library, :waiting) + @borrowing_count(library, :offered)
}

// Looks at each request that has changed, and at all those for a journal whose records have.
fn State.is_well_routed_since(self, before: State) -> Bool {
  var journals = Set<Text>()
  _ = @records.all_changes(before.records, ((issn, _), _, _) => {
    journals.add(issn)
    true
  })

  journals.all(issn => @is_journal_well_routed(issn))
    and @requests.all_changes(before.requests, (_, _, saved) => {
      request = saved else return true
      if not request.is_unclaimed() or journals.has(request.issn) { return true }
      routing.is_well_placed(request, @shelves(request.issn))
    })
}

fn State.is_journal_well_routed(self, issn: Str) -> Bool {
  unclaimed = @requests.all_with_key(it => it.unclaimed, issn).values()
  if unclaimed.is_empty() { return true }
  shelves = @shelves(issn)
  unclaimed.all(request => routing.is_well_placed(request, shelves))
}

// Most changes leave a request's passes alone, so that's tried first.
fn has_all(passes: [Pass], wanted: [Pass]) -> Bool {
  passes == wanted or wanted.all(pass => passes.has(pass))
}

pub State is saved_state.Stored {
  keeps_members = true

  // This runs after every change, whichever route or job made it. If a rule is broken, nothing is
  // saved.
  fn rules(before: State, after: State, edit tx: Tx) {
    // A new table won't compile until it's listed here.
    State { libraries, staff, records, requests } = after

    // This never runs. It's proved for every route and job, apart from the tests that break rules.
    if not tx.skips_proof {
      proved require if promises.are_kept(before) { promises.are_kept(after) }
    }

    is_consortium = tx.role >= consortium_role
    by_consortium = libraries.all_changes(before.libraries, (_, _, _) => is_consortium)
      and staff.all_changes(before.staff, (_, _, _) => is_consortium)
    kept_by_consortium =
      tx.keeps_rule("only the consortium manages libraries and staff", by_consortium)
    proved require kept_by_consortium

    by_owner = records.all_changes(before.records, ((_, library), old_row, new_row) => {
      is_consortium
        or before.acts_for(tx.user_id, library, :cataloging)
        or (before.acts_for(tx.user_id, library, :lending)
          and old_row?.statement == new_row?.statement)
    })

    kept_by_owner = tx.keeps_rule("only its library or the consortium changes a record", by_owner)
    proved require kept_by_owner

    is_rightly_listed = records.all_changes(before.records, ((_, library), old_row, new_row) => {
      match (old_row?.is_taken_off, new_row?.is_taken_off) {
        (some(false), none) | (none | some(false), some(true)) => is_consortium
        (some(true), some(false)) =>
          is_consortium or before.acts_for(tx.user_id, library, :cataloging)
        else => true
      }
    })

    kept_is_rightly_listed = tx.keeps_rule(
      "only the consortium takes a journal off, and only it or the cataloger puts it back",
      is_rightly_listed,
    )
    proved require kept_is_rightly_listed

    gaps_are_kept = records.all_changes(before.records, ((_, library), old_row, new_row) => {
      earlier = old_row else return true
      before.acts_for(tx.user_id, library, :cataloging)
        or (new_row is some(later) and earlier.gaps.all(gap => later.has_gap(gap.cited)))
    })

    kept_gaps_are_kept = tx.keeps_rule("only its library's cataloger closes a gap", gaps_are_kept)
    proved require kept_gaps_are_kept

    // Saying that an issue is found closes its one gap, and does nothing else to the record. Any
    // other change can only add gaps, after the ones that were there.
    is_closed_alone = records.all_changes(before.records, (_, old_row, new_row) => {
      (some(was), some(now)) = (old_row, new_row) else return true
      now.gaps.first_items(was.gaps.size) == was.gaps
        or (now == Record { ..was, gaps: now.gaps } and now.gaps.size == was.gaps.size - 1)
    })

    kept_is_closed_alone = tx.keeps_rule("a gap is closed only by itself", is_closed_alone)
    proved require kept_is_closed_alone

    closed_is_final = requests.all_old_rows(
      before.requests,
      request => request.status is not :filled(_) | :canceled,
    )
    kept_closed_is_final =
      tx.keeps_rule("a filled or canceled request never changes", closed_is_final)
    proved require kept_closed_is_final

    by_lender = requests.all_changes(before.requests, (_, old_row, new_row) => {
      match (old_row?.status, new_row?.status) {
        (some(:offered(offer)), some(:claimed(turn))) =>
          offer.lender == turn.lender and before.acts_for(tx.user_id, turn.lender, :lending)
        (some(:claimed(earlier)), some(:claimed(turn))) => turn == earlier
        (some(:claimed(turn)), some(:filled(delivery))) =>
          turn.lender == delivery.lender and before.acts_for(tx.user_id, turn.lender, :lending)
        (_, some(:claimed(_) | :filled(_))) => false
        else => true
      }
    })

    kept_by_lender = tx.keeps_rule(
      "only the library that it's offered to claims a request, and then fills it",
      by_lender,
    )
    proved require kept_by_lender

    is_same_request = requests.all_changes(before.requests, (_, old_row, new_row) => {
      was = old_row else return true
      ArticleRequest { status, passes, cancel_requested, .. } = new_row else return false
      new_row == ArticleRequest { ..was, status, passes, cancel_requested }
    })

    kept_is_same_request =
      tx.keeps_rule("a request is never lost, or turned into another", is_same_request)
    proved require kept_is_same_request

    by_borrower = requests.all_changes(before.requests, (_, old_row, new_row) => {
      now = new_row else return true
      before.acts_for(tx.user_id, now.borrower, :borrowing)
        or (old_row is some(was)
          and (now.status is not :canceled or was.is_being_canceled())
          and now.cancel_requested == was.cancel_requested
          and has_all(now.passes, was.passes))
    })

    kept_by_borrower =
      tx.keeps_rule("only its borrower makes, cancels or retries a request", by_borrower)
    proved require kept_by_borrower

    stays_canceled = requests.all_changes(before.requests, (_, old_row, new_row) => {
      (some(was), some(now)) = (old_row, new_row) else return true
      not was.is_being_canceled() or now.is_being_canceled() or now.is_closed()
    })

    kept_stays_canceled =
      tx.keeps_rule("a request that's being canceled is never offered again", stays_canceled)
    proved require kept_stays_canceled

    is_own_pass = requests.all_changes(before.requests, (_, old_row, new_row) => {
      (some(was), some(now)) = (old_row, new_row) else return true
      is_taken_back = was.status is :claimed(_) and now.status is not :claimed(_) | :filled(_)
      if has_all(was.passes, now.passes) and not is_taken_back { return true }
      :offered(turn) | :claimed(turn) = was.status else return false
      pass = now.passes.last() else return false
      now.passes[..now.passes.size - 1] == was.passes
        and pass.lender == turn.lender
        and if pass.reason is :lapsed {
          turn.lapses_at <= tx.now
        } else {
          before.acts_for(tx.user_id, turn.lender, :lending)
        }
    })

    kept_is_own_pass =
      tx.keeps_rule("only its lender passes a request on, until its time is up", is_own_pass)
    proved require kept_is_own_pass

    is_recorded = requests.all_changes(before.requests, (_, old_row, new_row) => {
      (some(was), some(now)) = (old_row, new_row) else return true
      if now.passes.size <= was.passes.size { return true }
      pass = now.passes[now.passes.size - 1]
      :missing(missing) = pass.reason else return true
      records.get((now.issn, pass.lender)) is some(record) and record.has_gap(missing)
    })

    kept_is_recorded = tx.keeps_rule("a report of a missing issue records its gap", is_recorded)
    proved require kept_is_recorded

    is_well_routed = after.is_well_routed_since(before)
    tx.guard_rule("an unclaimed request is with a best holder, if there is one", is_well_routed)

    // This bounds the work of moving a journal's requests.
    within_quota = requests.all_changes(before.requests, (_, old_row, new_row) => {
      if old_row is none and new_row is some(request) {
        after.unclaimed_count(request.borrower) <= 1_000
      } else {
        true
      }
    })

    tx.guard_rule(
      "a library can't add to 1,000 unclaimed requests",
      within_quota,
      message: "Your library has 1,000 unclaimed requests. Cancel some first.",
    )
  }
}
