// What's known about one library's shelf of one journal.
import ./citation { Citation }
import ./holdings { Coverage, Holdings }
import ./record { Record }

// It has no holdings if its statement can't be read.
pub data Shelf { library: Text, holdings: Holdings? }

pub fn Shelf.new(library: Str, record: Record) -> Shelf {
  Shelf { library, holdings: record.holdings() }
}

pub fn Shelf.coverage(self, cited: Citation) -> Coverage {
  claim if @holdings is none { result is :absent }

  holdings = @holdings else return :absent
  holdings.coverage(cited)
}
