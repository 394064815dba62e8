// Searches a line for all of a catalog's phrases and benign contexts in one pass.
import extra/multi_search
import ./catalog { Phrase, PhraseId }
import ./excuses { Match }

// What a match of a text means. One text may be a phrase, and also a context of several others.
type Role = fault(PhraseId) | context(PhraseId)

// `roles` has an item for each of the searcher's needles.
pub type Matcher { searcher: multi_search.Searcher, roles: List<List<Role>> }

// Returns none if the catalog is too large to search for.
pub fn Matcher.of(phrases: [Phrase]) -> Matcher? {
  var roles = Map<Text, List<Role>>()
  for id, phrase in phrases {
    roles.get_or_insert(phrase.text, []).push(:fault(id))
    for context in phrase.benign { roles.get_or_insert(context, []).push(:context(id)) }
  }

  texts = roles.keys()
  needles = texts.map(text => text.bytes)
  searcher = try multi_search.compile(needles, :overlapping, ignore_case: false)
  Matcher { searcher, roles: roles.values() }
}

// Returns the fault matches in the line that aren't excused, in the order of their ends.
pub fn Matcher.faults_in(self, line: [u8]) -> List<Match> {
  var faults = List<Match>(), contexts = List<Match>()
  @searcher.each_end(line, (end, needle) => {
    start = end - @searcher.needle_size(needle)
    for role in @roles[needle] {
      match role {
        :fault(phrase) => faults.push(Match { phrase, start, end })
        :context(phrase) => contexts.push(Match { phrase, start, end })
      }
    }
  })

  excuses.unexcused(faults, contexts)
}
