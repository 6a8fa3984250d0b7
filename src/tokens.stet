// Splits a holdings statement into its words, numbers and marks.
import ./citation { Number }

pub table Problem | advice: Str {
  unknown_word    | "This word or mark isn't part of the shorthand."
  bad_number      | "A volume or an issue has to be from 1 to 999999."
  unexpected      | "Something is missing or out of place here."
  bad_year        | "A year has to be written in full, from 1600 to 2199."
  bad_series      | "A series has to be from 1 to 99."
  backwards       | "This run ends before it begins."
  unclear_number  | "This could be read in two ways. Write it out, as in v.7:no.2."
  unclear_comma   | "This could be one number or two. Leave out the comma, or put a space after it."
  unclear_list    | "These years could be for the whole list or its last run. Give each run its own."
  unclear_years   | "These years don't match the two ends of the run."
  unclear_gap     | "This could be held or lacking. List all that's held first, and then what's lacking."
  unclear_series  | "This could be in any series. Name its own, as in ser.2:v.7-20."
  mixed_counting  | "These runs count in different ways. Give each its years, as in v.3-6 (1990-1993), or join them, as in v.7:no.2(1994)."
}

// Why a statement can't be read, and how many bytes into it that shows.
pub data Unreadable { offset: Int, problem: Problem }

pub type Kind =
  | number(Number)
  | two_zeros  // in 1999/00
  | volume
  | issue
  | series
  | new_series
  | month  // or season
  | dash
  | to
  | slash
  | colon
  | comma
  | semicolon
  | open
  | close
  | open_bracket
  | close_bracket
  | doubt
  | incomplete
  | present
  | lacks
  | with_word
  | nothing
  | end

pub data Token { kind: Kind, offset: Int, size: Int }

// A word may have a period after it, and may be in either case.
table kind_of(word: Str) -> Kind? {
  "v" or "vol" or "vols" or "volume" or "volumes" => :volume
  "no" or "nos" or "issue" or "issues" => :issue
  "lacks" or "lacking" or "missing" or "wanting" or "except" => :lacks
  "-" or "–"                           => :dash
  "to"                                 => :to
  "present" or "current" or "date"     => :present
  "?"                                  => :doubt
  "incomplete"                         => :incomplete
  "/"                                  => :slash
  ":"                                  => :colon
  ","                                  => :comma
  ";"                                  => :semicolon
  "("                                  => :open
  ")"                                  => :close
  "["                                  => :open_bracket
  "]"                                  => :close_bracket
  "with"                               => :with_word
  "none"                               => :nothing
  "ser" or "series"                    => :series
  "n.s"                                => :new_series
  "january" or "february" or "march" or "april" or "may" or "june" or "july" => :month
  "august" or "september" or "october" or "november" or "december" => :month
  "jan" or "feb" or "mar" or "apr" or "jun" or "jul" => :month
  "aug" or "sep" or "sept" or "oct" or "nov" or "dec" => :month
  "spring" or "summer" or "fall" or "autumn" or "winter" => :month
  else                                 => none
}

const blanks = ascii_set(" \t\r\n")
const digits = ascii_set_where(byte => byte.is_digit())
const letters = ascii_set_where(byte => byte.is_letter())

// A period straight after a word is that word's own, and stays.
pub fn without_closing_period(statement: Str) -> Str {
  claim result.size <= statement.size

  rest = statement.trim_end().strip_suffix(".") else return statement
  if rest.bytes.last() is some(byte) and byte.is_letter() { statement } else { rest }
}

pub fn split(statement: Str) -> List<Token> {
  require statement.size < Size.max_items()  // so that there's room for every token
  claim if succeeds { result.last()?.kind is some(:end) }

  var tokens = List<Token>(), offset = statement.skip(0, blanks)
  while offset < statement.size {
    invariant tokens.size <= offset <= statement.size  // which shows that there's room

    previous = tokens.last()?.kind
    (kind, size) = first_token(statement[offset..], previous) catch problem {
      fail Unreadable { offset, problem }
    }

    if may_have_thousands_comma(statement[offset..], ends_run: previous is some(:dash)) {
      fail Unreadable { offset, problem: :unclear_comma }
    }

    tokens.push(Token { kind, offset, size })
    offset = statement.skip(offset + size, blanks)
  }

  tokens.push(Token { kind: :end, offset, size: 0 })
  tokens
}

// Whether `text` begins as "1,200" or "10,400" does. Terse lists do too, but a run has only one
// dash, so "v.1-98,100-120" can only be two runs.
fn may_have_thousands_comma(text: Str, ends_run: Bool) -> Bool {
  comma = text.skip(0, digits)
  if comma is not 1..=2 or text.get(comma) != ',' { return false }
  end = text.skip(comma + 1, digits)
  begins_run = text[end..].starts_with("-") or text[end..].starts_with("–")
  end == comma + 4 and not (ends_run and begins_run)
}

// Returns the token that `text` begins with, and its size.
fn first_token(text: Str, previous: Kind?) -> (Kind, Int) {
  require not text.is_empty()
  claim if succeeds { 1 <= result.1 <= text.size }

  if text[0].is_digit() {
    size = text.skip(0, digits)
    if previous is some(:slash) and text[..size] == "00" { return (:two_zeros, size) }
    value = text[..size].to_int() else fail Problem.bad_number
    return (:number(Number.of(value) else fail Problem.bad_number), size)
  }

  is_word = text[0].is_letter()
  size = if is_word and text.first_bytes(3).equals_no_case_ascii("n.s") {
    text.skip(2, letters)
  } else if is_word {
    text.skip(0, letters)
  } else if text.starts_with("–") {
    "–".size
  } else {
    1
  }

  // Most tokens are marks, and lowering one would allocate.
  written = text.first_bytes(size)
  known = if is_word { kind_of(written.lower_ascii()) } else { kind_of(written) }
  kind = known else fail Problem.unknown_word
  (kind, if is_word and text.get(size) == '.' { size + 1 } else { size })
}
