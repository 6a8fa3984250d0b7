// Draws what a library holds, writes it in shorthand, and checks every citation of a small journal
// against what was drawn. The model counts issues one by one, and uses nothing from holdings.stet.
import ./citation { Citation, Number, Year }
import ./holdings { Coverage, Holdings }
import ./shorthand
import ./tokens { Problem, Unreadable }

// Volume 1 came out in 1991, and so on. An issue is known by its volume and number together, so
// v.2:no.3 is 23, which is also its number if they run straight through.
type Volume = Int where 1 <= it <= 4
type Issue = Int where 1 <= it <= 3

// No statement names volume 5 or issue 4, which stand for all the later ones.
const volumes: List<Int> = [1, 2, 3, 4, 5]
const issues: List<Int> = [1, 2, 3, 4]

type Terms = volumes | years | both | numbers
type Role = held | doubted | lacking | maybe_lacking
type Length = between | single | open
data Edge { volume: Volume, issue: Issue? }

// `style` chooses among the ways of writing it.
data Stretch { role: Role, terms: Terms, length: Length, first: Edge, last: Edge, style: u8 }

type Stretches = List<Stretch> where 1 <= it.size <= 6

fn Stretch.from(self) -> Int { @first.volume * 10 + (@first.issue else 1) }

fn Stretch.through(self) -> Int {
  if @length is :open { 99 } else { @last.volume * 10 + (@last.issue else 4) }
}

fn Stretch.has(self, issue: Int) -> Bool { @from() <= issue <= @through() }

fn Stretch.is_held(self) -> Bool { @role is :held | :doubted }

// A statement begins with what's held, and runs forward. Its issues are all numbered straight
// through, or else none are.
fn tidied(drawn: [Stretch]) -> List<Stretch> {
  var stretches = copy drawn
  if not stretches[0].is_held() { stretches[0].role = :held }
  for edit stretch in stretches {
    if drawn[0].terms is :numbers {
      stretch.terms = :numbers
    } else if stretch.terms is :numbers {
      stretch.terms = drawn[0].terms
    }

    if stretch.length is not :between { stretch.last = stretch.first }
    if stretch.through() < stretch.from() {
      (stretch.first, stretch.last) = (stretch.last, stretch.first)
    }
  }

  stretches
}

// ## Writing it

fn Stretch.pick(self, choices: [Str]) -> Text { "{choices[@style % choices.size]}" }

fn Stretch.edge_text(self, edge: Edge, has_caption: Bool = true) -> Text {
  caption = if has_caption { @pick(["v.", "vol. ", "V", "volumes ", "v. "]) } else { "" }
  unit = if @terms is :years { "{1990 + edge.volume}" } else { "{caption}{edge.volume}" }
  if edge.issue is some(issue) { "{unit}{@pick([":no.", " no. ", ":"])}{issue}" } else { unit }
}

// The last end leaves out as much as it can in every other style.
fn Stretch.last_text(self) -> Text {
  is_terse = @style % 2 == 0
  if @terms is :numbers {
    return if is_terse { "{@through()}" } else { "no.{@through()}" }
  }

  if is_terse
      and @first.issue is not none
      and @last.volume == @first.volume
      and @last.issue is some(issue) {
    return "{issue}"
  }

  if is_terse and @terms is :years and @first.issue is none {
    return @edge_text(@last).trim_prefix("19")
  }

  @edge_text(@last, not is_terse or (@first.issue is not none and @last.issue is none))
}

fn Stretch.dates_each_end(self) -> Bool { @style % 11 < 5 }

// Only the first run of a list may be bare, and only if it has years.
fn Stretch.run_text(self, may_be_bare: Bool = false) -> Text {
  is_bare = may_be_bare and @terms is :both and @style % 17 < 6
  first = if @terms is :numbers { "no.{@from()}" } else { @edge_text(@first, not is_bare) }
  (from, to) = (1990 + @first.volume, 1990 + @last.volume)
  dash = @pick(["-", "–", " - ", " to ", "-", "-", "-"])
  onward = @pick(["-", "-present", "-", " to date", "-current", "-"])
  match (@length, @terms) {
    (:open, :both) if @dates_each_end() => "{first}({from}){onward}"
    (:open, :both) => "{first}{onward} ({from}{onward})"
    (:open, _) => "{first}{onward}"
    (:single, :both) => "{first}({from})"
    (:single, :numbers) if @from() != @through() => "{first}{dash}{@last_text()}"
    (:single, _) => first
    (:between, :both) if @dates_each_end() => "{first}({from}){dash}{@last_text()}({to})"
    (:between, :both) => "{first}{dash}{@last_text()} ({from}-{to})"
    (:between, _) => "{first}{dash}{@last_text()}"
  }
}

// Whether it goes on the same list as the one before, after a comma.
fn Stretch.follows(self, previous: Stretch) -> Bool {
  @is_held() == previous.is_held() and @terms == previous.terms and @style % 13 < 8
}

fn write(stretches: [Stretch], run_text: fn(Int) -> Text) -> Text {
  var statement = ""
  for index, stretch in stretches {
    if index > 0 {
      previous = stretches[index - 1]
      statement.add(
        if stretch.follows(previous) {
          ", "
        } else if stretch.is_held() {
          "; "
        } else if previous.is_held() {
          stretch.pick([" lacks ", ", missing ", "; wanting ", " except "])
        } else {
          "; lacks "
        }
      )
    }

    is_doubted = stretch.role is :doubted | :maybe_lacking
    form = if is_doubted {
      stretch.pick(["_?", "_ incomplete", "[_]", "_ (incomplete)"])
    } else {
      "_"
    }

    statement.add(form.replace("_", run_text(index)))
  }

  statement + stretches[0].pick(["", "", "."])
}

// ## What it means

fn can_compare(a: Terms, b: Terms) -> Bool { a == b or a is :both or b is :both }

fn Stretch.ends_with_several_years(self) -> Bool {
  @terms is :both and not @dates_each_end() and (@length is :open or @first.volume != @last.volume)
}

// Why the first unclear run is so. Its years may also be for an undated held run before it. Or it
// could be taken for either held or lacking: a later one on a list of what's lacking that touches
// nothing held, or a held one after such a list that does.
fn first_problem(stretches: [Stretch]) -> Problem? {
  for index, stretch in stretches {
    earlier = stretches[..index]
    follows_undated = earlier.last_where(other => other.is_held())?.terms is some(:volumes)
    if stretch.is_held() and follows_undated and stretch.ends_with_several_years() {
      return :unclear_list
    }

    touches = earlier.any(
      other => other.is_held()
        and can_compare(other.terms, stretch.terms)
        and other.from() <= stretch.through()
        and stretch.from() <= other.through()
    )
    if stretch.role is :held and touches and earlier.any(other => not other.is_held()) {
      return :unclear_gap
    }

    if not stretch.is_held() and stretch.follows(stretches[index - 1]) and not touches {
      return :unclear_gap
    }
  }

  if mixes_counting(stretches) { :mixed_counting } else { none }
}

// Nothing shows how years alone line up with volumes that have none.
fn mixes_counting(stretches: [Stretch]) -> Bool {
  [Terms.volumes, Terms.years].all(
    terms => stretches.any(stretch => stretch.is_held() and stretch.terms == terms)
  )
}

// `wanted` has each issue that a citation in these terms could mean.
fn expected(stretches: [Stretch], terms: Terms, wanted: [Int]) -> Coverage {
  is_comparable = stretches.map(
    stretch => can_compare(stretch.terms, terms)
      and (stretch.terms is :numbers) == (terms is :numbers)
  )
  var has_some = false, has_all = false, is_in_doubt = false
  for index, stretch in stretches {
    count = if is_comparable[index] { wanted.count(issue => stretch.has(issue)) } else { 0 }
    if stretch.role is :lacking and count == wanted.size { return :absent }
    if stretch.is_held() and count > 0 { has_some = true }
    if stretch.is_held() and count == wanted.size { has_all = true }
    if stretch.role is not :held and (count > 0 or not is_comparable[index]) { is_in_doubt = true }
  }

  if not has_some { :absent } else if has_all and not is_in_doubt { :definite } else { :uncertain }
}

// Straight-through numbers are `base` more than the model's.
fn cite(terms: Terms, volume: Int, issue: Int?, base: Int) -> Citation? {
  (number, year) = (issue.map(n => Number(n)), Year(1990 + volume))
  match terms {
    :volumes => Citation { volume: Number(volume), issue: number }
    :years => Citation { year, issue: number }
    :both => Citation { volume: Number(volume), year, issue: number }
    :numbers => Citation { issue: Number(base + volume * 10 + try issue) }
  }
}

fn expect_meaning(statement: Str, holdings: Holdings, stretches: [Stretch], base: Int = 0) {
  for terms in Terms.all {
    for volume in volumes {
      for issue in issues.map(number => some(number)) + [none] {
        cited = cite(terms, volume, issue, base) else continue
        wanted = issues
          .filter(number => issue is none or issue == number)
          .map(number => volume * 10 + number)
        expect (statement, cited, holdings.coverage(cited))
          == (statement, cited, expected(stretches, terms, wanted))
      }
    }
  }
}

fn expect_as_drawn(stretches: [Stretch]) {
  statement = write(
    stretches,
    index => stretches[index].run_text(
      may_be_bare: index == 0 or not stretches[index].follows(stretches[index - 1])
    ),
  )
  holdings = shorthand.read(statement) catch found {
    expect (statement, some(found.problem)) == (statement, first_problem(stretches))
    return
  }

  expect first_problem(stretches) is none
  expect_meaning(statement, holdings, stretches)
}

test "a statement means just what was drawn, or is flagged if that's unclear" (drawn: Stretches) {
  var stretches = tidied(drawn)
  expect_as_drawn(stretches)

  // One that mixes its counting is tried again, with the years that the advice asks for.
  if not mixes_counting(stretches) { return }
  for edit stretch in stretches {
    if stretch.is_held() and stretch.terms is :volumes { stretch.terms = :both }
  }

  expect_as_drawn(stretches)
}

const bad_runs = [
  "v.4-2", "v.2:no.3-1", "v.2-1994", "v.1-3(1993)", "v.1(1991)-v.3", "1991-03", "v.2 or so",
  "v.2(1992/94)", "v.",
]

test "one bad run anywhere makes the whole statement unreadable" (drawn: Stretches, place: u8) {
  stretches = tidied(drawn)
  for bad in bad_runs {
    statement = write(stretches, index => if index == place % stretches.size {
      "{bad}"
    } else {
      stretches[index].run_text()
    })

    expect shorthand.read(statement) fails Unreadable { .. }
  }
}

// ## Other ways of writing it

// Catalogs have habits that the shorthand doesn't, and which look like something that it does have.
type Habit = years_after_list | years_after_all_held | year_after_colon | thousands_comma

const thousands = 1_200

fn Stretch.grouped_text(self) -> Text {
  first = "no.{(thousands + @from()).with_commas()}"
  if @length is :open { return "{first}-" }
  if @from() == @through() { first } else { "{first}-{(thousands + @through()).with_commas()}" }
}

fn Stretch.colon_text(self) -> Text {
  if @first.issue is not none or @last.issue is not none { return @run_text() }
  first = "v.{@first.volume}:{1990 + @first.volume}"
  match @length {
    :single => first
    :open => "{first}-"
    :between => "{first}-v.{@last.volume}:{1990 + @last.volume}"
  }
}

// A list that spans several years gives them once, after its last run.
fn listed_text(stretches: [Stretch], index: Int) -> Text {
  var start = index, end = index + 1
  while start > 0 and stretches[start].follows(stretches[start - 1]) { start -= 1 }
  while end < stretches.size and stretches[end].follows(stretches[end - 1]) { end += 1 }
  dated_once(stretches[index], stretches[start..end], is_last: index + 1 == end)
}

// All that's held is one such list, whatever marks and `lacks` come between its runs.
fn all_held_text(stretches: [Stretch], index: Int) -> Text {
  if not stretches[index].is_held() { return stretches[index].run_text() }
  is_last = not stretches[index + 1..].any(stretch => stretch.is_held())
  dated_once(stretches[index], stretches.filter(stretch => stretch.is_held()), is_last)
}

fn dated_once(run: Stretch, list: [Stretch], is_last: Bool) -> Text {
  from = list.map(stretch => stretch.first.volume).min() else panic("a list has a run")
  to = list.map(stretch => stretch.last.volume).max() else panic("a list has a run")
  is_open = list.any(stretch => stretch.length is :open)
  if from == to and not is_open { return run.run_text() }

  undated = Stretch { ..run, terms: :volumes }.run_text()
  if not is_last { return undated }
  if is_open { "{undated} ({1990 + from}-)" } else { "{undated} ({1990 + from}-{1990 + to})" }
}

test "a statement with a catalog's own habit is flagged, or means just what was drawn" (
  drawn: Stretches,
) {
  habit = each(Habit.all)
  terms: Terms = if habit is :thousands_comma { :numbers } else { :both }
  stretches = tidied(drawn.map(stretch => Stretch { ..stretch, terms }))
  statement = write(stretches, index => match habit {
    :years_after_list => listed_text(stretches, index)
    :years_after_all_held => all_held_text(stretches, index)
    :year_after_colon => stretches[index].colon_text()
    :thousands_comma => stretches[index].grouped_text()
  })

  holdings = shorthand.read(statement) catch _ { return }
  expect_meaning(statement, holdings, stretches, base: thousands)
}
