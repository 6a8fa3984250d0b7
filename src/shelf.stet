// What's known about one library's shelf of one journal.
import ./citation { Citation }
import ./holdings { Coverage, Holdings }
import ./record { Record }

// It has no holdings if its statement can't be read.
pub data Shelf { library: Text, holdings: Holdings?, gaps: List<Citation> }

pub fn Shelf.new(library: Str, record: Record) -> Shelf {
  claim every gap in record.gaps { result.gaps.has(gap.cited) }

  Shelf { library, holdings: record.holdings(), gaps: record.gaps.map(gap => gap.cited) }
}

// The statement's answer, less the gaps. One that may or may not be what's cited makes it
// uncertain.
pub fn Shelf.coverage(self, cited: Citation) -> Coverage {
  claim if @holdings is none { result is :absent }
  claim if @gaps.any(gap => gap.covers(cited)) { result is :absent }

  // Gaps never make a library a better holder, and those that are elsewhere don't make it worse.
  claim if @holdings is some(stated) {
    result is :absent
      or result == stated.coverage(cited)
      or (result is :uncertain and stated.coverage(cited) is :definite)
  }

  claim if @holdings is some(stated) and @gaps.all(gap => gap.is_apart_from(cited)) {
    result == stated.coverage(cited)
  }

  holdings = @holdings else return :absent
  coverage = holdings.coverage(cited)
  if coverage is :absent or @gaps.any(gap => gap.covers(cited)) { return :absent }
  if @gaps.all(gap => gap.is_apart_from(cited)) { coverage } else { :uncertain }
}
