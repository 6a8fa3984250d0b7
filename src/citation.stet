// Which part of a journal someone means.
import json { Json }
import server/http
import server/store

pub const max_number = 999_999

pub type Number = Int where 1 <= it <= max_number  // of a volume or an issue
pub type Year = Int where 1600 <= it <= 2199
pub type SeriesNumber = Int where 1 <= it <= 99

// An issue is counted within the volume, or else within the year. With neither, the journal numbers
// its issues straight through. Only a library's holdings can tell series apart, so the comparisons
// here leave the series out.
pub data Citation is Json {
  volume: Number? = none,
  issue: Number? = none,
  year: Year? = none,
  series: SeriesNumber? = none,
}
  where volume is not none or issue is not none or year is not none,
    "must have a volume, an issue or a year"

pub Citation is http.Query, store.Row

// Whether two citations are to the same volume, or else the same year. It's none if they can't be
// compared. Volumes come first, since a year may have several and a volume may span two years.
fn Citation.shares_unit_with(self, other: Citation) -> Bool? {
  if @volume is not none and other.volume is not none { return @volume == other.volume }
  if @year is not none and other.year is not none { return @year == other.year }
  none
}

// Whether all that `other` could mean is within this citation.
pub fn Citation.covers(self, other: Citation) -> Bool {
  claim if self == other { result }
  claim if @volume is not none and other.volume is not none {
    result == (@volume == other.volume and (@issue is none or @issue == other.issue))
  }

  spec has_volumes = @volume is not none and other.volume is not none
  spec has_years = @year is not none and other.year is not none
  claim if has_years and not has_volumes {
    result == (@year == other.year and (@issue is none or @issue == other.issue))
  }

  // With no volume or year to compare, they're the same only as issues numbered straight through.
  claim if not has_years and not has_volumes {
    result
      == (@volume is none and other.volume is none and @issue is not none and @issue == other.issue)
  }

  if @issue is not none and @issue != other.issue { return false }
  are_numbered_straight_through = @issue is not none and @volume is none and other.volume is none
  @shares_unit_with(other) else are_numbered_straight_through
}

// Whether the two surely have no issue in common.
pub fn Citation.is_apart_from(self, other: Citation) -> Bool {
  claim if result { not @covers(other) and not other.covers(self) }

  // Two true citations of one issue are never apart, however little each of them gives.
  claim every volume: Number {
    every issue: Number {
      every year: Year {
        if @is_true_of(volume, issue, year) and other.is_true_of(volume, issue, year) { not result }
      }
    }
  }

  // Any other difference sets them apart, except that one volume may be cited under two years.
  claim result
    == (differ(@issue, other.issue)
      or differ(@volume, other.volume)
      or (differ(@year, other.year) and (@volume is none or other.volume is none)))

  issues_differ = @issue is not none and other.issue is not none and @issue != other.issue
  issues_differ or @shares_unit_with(other) == false
}

// Whether the two may be one issue, in a journal that's numbered both within each volume and
// straight through. Only their years can show that v.12:no.2 isn't no.42.
pub fn Citation.may_match_across_numberings(self, other: Citation) -> Bool {
  claim result == ((@volume is none) != (other.volume is none) and not differ(@year, other.year))

  (@volume is none) != (other.volume is none) and @shares_unit_with(other) != false
}

spec fn Citation.is_true_of(self, volume: Number, issue: Number, year: Year) -> Bool {
  (@volume is none or @volume == volume)
    and (@issue is none or @issue == issue)
    and (@year is none or @year == year)
}

pub spec fn differ(a: Int?, b: Int?) -> Bool { a is not none and b is not none and a != b }

pub fn Citation.series_prefix(self) -> Text {
  if @series is some(series) { "ser.{series}:" } else { "" }
}

// It's written in the shorthand of holdings, as v.7:no.2(1994), 1994:no.2 or ser.2:no.45.
pub Citation is Shown {
  fn text(self) -> Text {
    issue = if @issue is some(number) { ":no.{number}" } else { "" }
    @series_prefix() + match (@volume, @year) {
      (some(volume), some(year)) => "v.{volume}{issue}({year})"
      (some(volume), none) => "v.{volume}{issue}"
      (none, some(year)) => "{year}{issue}"
      (none, none) => issue.trim_prefix(":")
    }
  }
}
