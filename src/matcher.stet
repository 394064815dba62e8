// Searches a line for all of a catalog's phrases, benign contexts and banners in one pass.
import extra/multi_search
import ./catalog { Catalog, Phrase, PhraseId, Test, TestId }
import ./excuses { Match }
import ./runs { Banner }

part proofs/matcher

// The spec's rule: where the phrase occurs in the line, outside every one of its own contexts.
pub spec fn unexcused_starts(phrase: Phrase, line: [u8]) -> [Int] {
  occurrences(phrase.text, line).filter(start => not is_in_context(phrase, line, start))
}

pub spec fn occurrences(text: Str, line: [u8]) -> [Int] {
  range_list(0, line.size).filter(start => appears_at(line, text, start))
}

spec fn is_in_context(phrase: Phrase, line: [u8], start: Int) -> Bool {
  any context in phrase.benign {
    any at in occurrences(context, line) {
      at <= start and start + phrase.text.size <= at + context.size
    }
  }
}

pub spec fn starts_of(matches: [Match], id: PhraseId) -> [Int] {
  matches.filter(each => each.phrase == id).map(each => each.start)
}

// What a match of a text means. One text may be a phrase, a context of several others and a
// banner of several tests.
type Role = fault(PhraseId) | context(PhraseId) | begin(TestId) | end(TestId)

// What's in a line, each in the order of their ends. `faults` are those of the phrases' `matches`
// that none of their own contexts excuses.
pub data Sightings { matches: List<Match>, faults: List<Match>, banners: List<Banner> }

// A place where the searcher found one of its needles.
data Hit { needle: Int, end: Int }

// `texts` and `roles` have an item for each of the searcher's needles.
pub type Matcher {
  pub readonly phrases: List<Phrase>,
  pub readonly tests: List<Test>,
  pub readonly finish_text: Text?,
  searcher: multi_search.Searcher,
  texts: List<Text>,
  roles: List<List<Role>>,
}
  claim @roles.size == @texts.size
    and every needle, text in @texts { are_roles_of(text, @roles[needle], @phrases) }
  claim every j in 0..@texts.size {
    every i in 0..j { @texts[i] != @texts[j] }
  }
  claim every phrase in @phrases {
    @texts.has(phrase.text) and every context in phrase.benign { @texts.has(context) }
  }

spec fn are_roles_of(text: Str, roles: [Role], phrases: [Phrase]) -> Bool {
  every id: PhraseId {
    roles.count_of(:fault(id)) == Int(id < phrases.size and phrases[id].text == text)
      and roles.has(:context(id)) == (id < phrases.size and phrases[id].benign.has(text))
  }
}

pub spec fn Matcher.is_for(self, wanted: Catalog) -> Bool {
  @phrases == wanted.phrases and @tests == wanted.tests and @finish_text == wanted.finish_text
}

// Returns none if the catalog is too large to search for.
pub fn Matcher.of(wanted: Catalog) -> Matcher? {
  claim if result is some(matcher) { matcher.is_for(wanted) }

  phrases = wanted.phrases
  var roles = Map<Text, List<Role>>()
  for id, phrase in phrases {
    invariant every text, listed in roles { are_roles_of(text, listed, phrases[..id]) }
    invariant every done in phrases[..id] {
      roles.has(done.text) and every context in done.benign { roles.has(context) }
    }

    roles.get_or_insert(phrase.text, []).push(:fault(id))
    for at, context in phrase.benign {
      invariant every text, listed in roles {
        every other: PhraseId {
          listed.count_of(:fault(other)) == Int(other <= id and phrases[other].text == text)
            and listed.has(:context(other))
              == ((other < id and phrases[other].benign.has(text))
                or (other == id and phrase.benign[..at].has(text)))
        }
      }

      invariant every done in phrases[..id] {
        roles.has(done.text) and every each in done.benign { roles.has(each) }
      }

      invariant roles.has(phrase.text) and every each in phrase.benign[..at] { roles.has(each) }

      roles.get_or_insert(context, []).push(:context(id))
    }
  }

  tests = wanted.tests
  for id, listed in tests {
    roles.get_or_insert(listed.begin, []).push(:begin(id))
    roles.get_or_insert(listed.end, []).push(:end(id))
  }

  texts = roles.keys()
  needles = texts.map(text => text.bytes)
  searcher = try multi_search.compile(needles, :overlapping, ignore_case: false)
  Matcher {
    phrases,
    tests,
    finish_text: wanted.finish_text,
    searcher,
    texts,
    roles: roles.values(),
  }
}

// multi_search isn't proved to find overlapping matches, so the claims that need it say so by this.
pub spec fn Matcher.is_search_exact(self) -> Bool {
  opaque
  every line: List<u8> {
    if @hits_in(line) returns hits { are_all_hits(hits, @texts, line) }
  }
}

spec fn are_all_hits(hits: [Hit], texts: [Text], line: [u8]) -> Bool {
  every needle, text in texts { hit_starts(hits, needle, text) == occurrences(text, line) }
}

spec fn hit_starts(hits: [Hit], needle: Int, text: Str) -> [Int] {
  hits.filter(hit => hit.needle == needle).map(hit => hit.end - text.size)
}

fn Matcher.hits_in(self, line: [u8]) -> List<Hit> {
  tested claim are_all_hits(result, @texts, line)

  var hits = List<Hit>()
  @searcher.each_end(line, (end, needle) => hits.push(Hit { needle, end }))
  hits
}

pub fn Matcher.sightings_in(self, line: [u8]) -> Sightings {
  claim every fault in result.faults { fault.phrase < @phrases.size }

  claim if @is_search_exact() {
    every id, phrase in @phrases {
      starts_of(result.faults, id) == unexcused_starts(phrase, line)
    }
  }

  hits = @hits_in(line)
  if hits.is_empty() { return Sightings { matches: [], faults: [], banners: [] } }

  (matches, contexts, banners) = @sort_by_role(hits)
  proof if @is_search_exact() { excuses_follow_the_rule(self, line, hits, matches, contexts) }
  faults = excuses.unexcused(matches, contexts)
  Sightings { matches, faults, banners }
}

// Returns the matches of phrases, those of contexts, and then the banners.
fn Matcher.sort_by_role(self, hits: [Hit]) -> (List<Match>, List<Match>, List<Banner>) {
  claim @are_faults_of(hits, result.0) and @are_contexts_of(hits, result.1)

  var faults = List<Match>(), contexts = List<Match>(), banners = List<Banner>()
  for at, hit in hits {
    invariant @are_faults_of(hits[..at], faults)
    invariant @are_contexts_of(hits[..at], contexts)

    start = hit.end - @texts[hit.needle].size
    roles = @roles[hit.needle]
    spec earlier_faults = faults
    spec earlier_contexts = contexts
    for done, role in roles {
      invariant every fault in faults { @is_whole_phrase(fault) }
      invariant every id: PhraseId {
        starts_of(faults, id)
          == starts_of(earlier_faults, id)
            + if roles[..done].has(:fault(id)) { [start] } else { [] }
      }

      invariant every context: Match {
        contexts.has(context)
          == (earlier_contexts.has(context)
            or (context.start == start
              and context.end == hit.end
              and roles[..done].has(:context(context.phrase))))
      }

      match role {
        :fault(phrase) => faults.push(Match { phrase, start, end: hit.end })
        :context(phrase) => contexts.push(Match { phrase, start, end: hit.end })
        :begin(id) => banners.push(Banner { test: id, is_begin: true, start, end: hit.end })
        :end(id) => banners.push(Banner { test: id, is_begin: false, start, end: hit.end })
      }
    }
  }

  (faults, contexts, banners)
}
