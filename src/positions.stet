// Where matches lie in a line, and how they're divided among the runs that end in it.
import ./catalog { PhraseId }
import ./runs { Run }

// The bytes from `start` up to `end` of a line, where a phrase or one of its contexts was found.
pub data Match { phrase: PhraseId, start: Int, end: Int }

// No item's position is after that of a later item.
pub spec fn are_in_order<T: Exact>(items: [T], position: fn(T) -> Int) -> Bool {
  every j in 0..items.size {
    every i in 0..j { position(items[i]) <= position(items[j]) }
  }
}

// The matches lie in a line of this size, in the order of their ends.
pub spec fn are_within(matches: [Match], size: Int) -> Bool {
  are_in_order(matches, each => each.end)
    and every each in matches { 0 <= each.start <= each.end <= size }
}

// Returns the position of the first match, from `from` on, that ends after `end`.
pub fn first_past(matches: [Match], from: Int, end: Int) -> Int {
  require 0 <= from <= matches.size
  claim from <= result <= matches.size
  claim every at in from..result { matches[at].end <= end }
  claim result == matches.size or matches[result].end > end

  from + (matches[from..].find_where(each => each.end > end) else matches.size - from)
}

// Of the matches in a line that starts at `offset`, just the first `done` end by the last run's
// end.
pub spec fn is_split_at(done: Int, matches: [Match], offset: Int, ended: [Run]) -> Bool {
  every at, each in matches {
    (at < done) == (ended.size > 0 and offset + each.end <= ended[ended.size - 1].end)
  }
}
