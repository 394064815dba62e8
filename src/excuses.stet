// Decides which fault matches their benign contexts excuse.
import ./catalog { PhraseId }

// The bytes from `start` up to `end` of a line, where a phrase or one of its contexts was found.
pub data Match { phrase: PhraseId, start: Int, end: Int }

// Returns the faults that don't lie wholly inside a context of their own phrase. Both lists have to
// be in the order of their ends.
pub fn unexcused(faults: [Match], contexts: [Match]) -> List<Match> {
  // Going backward through the line keeps this linear, however many matches it has. `earliest` has
  // each phrase's first start among contexts[ahead..], which are those that end with the fault or
  // after it.
  var earliest = Map<PhraseId, Int>(), ahead = contexts.size, kept = List<Match>()
  for fault in reverse faults {
    while ahead > 0 and contexts[ahead - 1].end >= fault.end {
      ahead -= 1
      context = contexts[ahead]
      earliest[context.phrase] = min(earliest.get(context.phrase) else context.start, context.start)
    }

    is_excused = earliest.get(fault.phrase) is some(start) and start <= fault.start
    if not is_excused { kept.push(fault) }
  }

  kept.reverse()
  kept
}
