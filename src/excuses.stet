// Decides which matches of phrases their benign contexts excuse.
import ./catalog { PhraseId }
import ./positions { Match, are_in_order }

pub spec fn is_excused(found: Match, contexts: [Match]) -> Bool {
  any context in contexts {
    context.phrase == found.phrase and context.start <= found.start and found.end <= context.end
  }
}

// Returns the faults: the matches that don't lie wholly inside a context of their own phrase.
pub fn unexcused(matches: [Match], contexts: [Match]) -> List<Match> {
  proved require are_in_order(matches, each => each.end), are_in_order(contexts, each => each.end)
  claim result == matches.filter(found => not is_excused(found, contexts))

  if contexts.is_empty() { return copy matches }

  // Going backward through the line keeps this linear, however many matches it has. `earliest` has
  // each phrase's first start among contexts[ahead..], which are those that end with the match or
  // after it.
  var earliest = Map<PhraseId, Int>(), ahead = contexts.size, faults = List<Match>()
  for at, found in reverse matches {
    invariant faults.reversed() == matches[at..].filter(each => not is_excused(each, contexts))
    invariant if at > 0 {
      every i in ahead..contexts.size { contexts[i].end >= matches[at - 1].end }
    }

    while ahead > 0 and contexts[ahead - 1].end >= found.end {
      invariant every i in ahead..contexts.size { contexts[i].end >= found.end }
      invariant has_earliest_starts(earliest, contexts, ahead)

      ahead -= 1
      context = contexts[ahead]
      earliest[context.phrase] = min(earliest.get(context.phrase) else context.start, context.start)
    }

    is_inside = earliest.get(found.phrase) is some(start) and start <= found.start
    if not is_inside { faults.push(found) }
  }

  faults.reverse()
  faults
}

spec fn has_earliest_starts(earliest: Map<PhraseId, Int>, contexts: [Match], from: Int) -> Bool {
  0 <= from <= contexts.size
    and (every i in from..contexts.size {
      earliest.get(contexts[i].phrase) is some(start) and start <= contexts[i].start
    })
    and (every phrase, start in earliest {
      any i in from..contexts.size { contexts[i].phrase == phrase and contexts[i].start == start }
    })
}
