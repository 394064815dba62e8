// Searches a line for all of a catalog's phrases, benign contexts and banners in one pass.
import extra/multi_search
import ./catalog { Catalog, Phrase, PhraseId, Test, TestId }
import ./excuses
import ./positions { Match, are_in_order }
import ./rules { Mark }
import ./runs { Banner }

part proofs/banners, proofs/matcher

// The spec's rule: where the phrase occurs in the line, outside every one of its own contexts.
pub spec fn unexcused_starts(phrase: Phrase, line: [u8]) -> [Int] {
  occurrences(phrase.text, line).filter(start => not is_in_context(phrase, line, start))
}

pub spec fn occurrences(text: Str, line: [u8]) -> [Int] {
  range_list(0, line.size).filter(start => appears_at(line, text, start))
}

spec fn is_in_context(phrase: Phrase, line: [u8], start: Int) -> Bool {
  any context in phrase.benign {
    any at in occurrences(context, line) {
      at <= start and start + phrase.text.size <= at + context.size
    }
  }
}

pub spec fn starts_of(matches: [Match], id: PhraseId) -> [Int] {
  matches.filter(each => each.phrase == id).map(each => each.start)
}

// What a match of a text means. One text may be a phrase, a context of several others and a
// banner of several tests.
type Role = phrase(PhraseId) | context(PhraseId) | begin(TestId) | end(TestId)

// What's in a line, each in the order of their ends. `matches` has every match of a phrase. Here
// and in the rest of the code, a *fault* is one of those that none of its own contexts excuses.
pub data Sightings { matches: List<Match>, faults: List<Match>, banners: List<Banner> }

pub fn Sightings.is_empty(self) -> Bool { @matches.is_empty() and @banners.is_empty() }

// A place where the searcher found one of its needles.
data Hit { needle: Int, end: Int }

// `texts` and `roles` have an item for each of the searcher's needles.
pub type Matcher {
  pub readonly phrases: List<Phrase>,
  pub readonly tests: List<Test>,
  pub readonly finish_text: Text?,
  searcher: multi_search.Searcher,
  texts: List<Text>,
  roles: List<List<Role>>,
}
  claim @roles.size == @texts.size
    and every needle, text in @texts { are_roles_of(text, @roles[needle], @phrases) }
  claim every j in 0..@texts.size {
    every i in 0..j { @texts[i] != @texts[j] }
  }
  claim every phrase in @phrases {
    @texts.has(phrase.text) and every context in phrase.benign { @texts.has(context) }
  }
  claim every needle, text in @texts { are_banner_roles_of(text, @roles[needle], @tests) }
  claim every listed in @tests { @texts.has(listed.begin) and @texts.has(listed.end) }
  claim every listed in @tests { listed.expects.all(id => id < @phrases.size) }

spec fn are_roles_of(text: Str, roles: [Role], phrases: [Phrase]) -> Bool {
  every id: PhraseId {
    roles.count_of(:phrase(id)) == Int(id < phrases.size and phrases[id].text == text)
      and roles.has(:context(id)) == (id < phrases.size and phrases[id].benign.has(text))
  }
}

spec fn are_banner_roles_of(text: Str, roles: [Role], tests: [Test]) -> Bool {
  every id: TestId {
    roles.count_of(:begin(id)) == Int(id < tests.size and tests[id].begin == text)
      and roles.count_of(:end(id)) == Int(id < tests.size and tests[id].end == text)
  }
}

pub spec fn Matcher.is_for(self, wanted: Catalog) -> Bool {
  @phrases == wanted.phrases and @tests == wanted.tests and @finish_text == wanted.finish_text
}

// Returns none if the catalog is too large to search for.
pub fn Matcher.of(wanted: Catalog) -> Matcher? {
  require every listed in wanted.tests { listed.expects.all(id => id < wanted.phrases.size) }
  claim if result is some(matcher) { matcher.is_for(wanted) }

  var roles = phrase_roles(wanted.phrases)
  add_banner_roles(edit roles, wanted)
  texts = roles.keys()
  needles = texts.map(text => text.bytes)
  searcher = try multi_search.compile(needles, :overlapping, ignore_case: false)
  Matcher {
    phrases: wanted.phrases,
    tests: wanted.tests,
    finish_text: wanted.finish_text,
    searcher,
    texts,
    roles: roles.values(),
  }
}

fn phrase_roles(phrases: [Phrase]) -> Map<Text, List<Role>> {
  claim are_roles_for(result, phrases, [])

  var roles = Map<Text, List<Role>>()
  for id, phrase in phrases {
    invariant every _, listed in roles {
      every role in listed { role is :phrase(_) | :context(_) }
    }

    invariant every text, listed in roles { are_roles_of(text, listed, phrases[..id]) }
    invariant every done in phrases[..id] {
      roles.has(done.text) and every context in done.benign { roles.has(context) }
    }

    roles.get_or_insert(phrase.text, []).push(:phrase(id))
    for at, context in phrase.benign {
      invariant every _, listed in roles {
        every role in listed { role is :phrase(_) | :context(_) }
      }

      invariant every text, listed in roles {
        every other: PhraseId {
          listed.count_of(:phrase(other)) == Int(other <= id and phrases[other].text == text)
            and listed.has(:context(other))
              == ((other < id and phrases[other].benign.has(text))
                or (other == id and phrase.benign[..at].has(text)))
        }
      }

      invariant every done in phrases[..id] {
        roles.has(done.text) and every each in done.benign { roles.has(each) }
      }

      invariant roles.has(phrase.text) and every each in phrase.benign[..at] { roles.has(each) }

      roles.get_or_insert(context, []).push(:context(id))
    }
  }

  roles
}

fn add_banner_roles(edit roles: Map<Text, List<Role>>, wanted: Catalog) {
  proved require are_roles_for(roles, wanted.phrases, [])
  claim are_roles_for(roles, wanted.phrases, wanted.tests)

  for id, listed in wanted.tests {
    spec before = roles
    add_role(edit roles, listed.begin, :begin(id))
    add_role(edit roles, listed.end, :end(id))
    proof one_more_test(before, roles, wanted.phrases, wanted.tests[..id], listed)
  }
}

fn add_role(edit roles: Map<Text, List<Role>>, text: Str, role: Role) {
  claim every other: Text {
    roles.has(other) == ((old roles).has(other) or other == text)
      and roles_at(roles, other)
        == roles_at(old roles, other) + if other == text { [role] } else { [] }
  }

  roles.get_or_insert(text, []).push(role)
}

// multi_search isn't proved to find overlapping matches, so the claims that need it say so by this.
pub spec fn Matcher.is_search_exact(self) -> Bool {
  opaque
  every line: List<u8> {
    if @hits_in(line) returns hits { are_all_hits(hits, @texts, line) }
  }
}

spec fn are_all_hits(hits: [Hit], texts: [Text], line: [u8]) -> Bool {
  every needle, text in texts { hit_starts(hits, needle, text) == occurrences(text, line) }
}

spec fn hit_starts(hits: [Hit], needle: Int, text: Str) -> [Int] {
  hits.filter(hit => hit.needle == needle).map(hit => hit.end - text.size)
}

fn Matcher.hits_in(self, line: [u8]) -> List<Hit> {
  tested claim are_all_hits(result, @texts, line)

  var hits = List<Hit>()
  @searcher.each_end(line, (end, needle) => hits.push(Hit { needle, end }))
  hits
}

// The sightings are just those that the rules call for.
pub spec fn Matcher.describes(self, sightings: Sightings, line: [u8]) -> Bool {
  positions.are_within(sightings.matches, line.size)
    and positions.are_within(sightings.faults, line.size)
    and (every each in sightings.matches { @is_whole_phrase(each) })
    and (every each in sightings.faults { @is_whole_phrase(each) })
    and (every id, phrase in @phrases {
      starts_of(sightings.matches, id) == occurrences(phrase.text, line)
        and starts_of(sightings.faults, id) == unexcused_starts(phrase, line)
    })
    and are_in_order(sightings.banners, banner => banner.end)
    and (every banner in sightings.banners { 0 <= banner.start <= banner.end <= line.size })
    and every id, listed in @tests {
      runs.marks_of(sightings.banners, id) == rules.marks_before(line.size, line, listed)
    }
}

pub fn Matcher.sightings_in(self, line: [u8]) -> Sightings {
  claim every fault in result.faults { fault.phrase < @phrases.size }
  claim if result.matches.is_empty() { result.faults.is_empty() }
  claim if @is_search_exact() { @describes(result, line) }

  hits = @hits_in(line)
  if hits.is_empty() {
    proof if @is_search_exact() { sightings_follow_the_rules(self, line, hits, [], [], [], []) }
    return Sightings { matches: [], faults: [], banners: [] }
  }

  (matches, contexts, banners) = @sort_by_role(hits)
  faults = excuses.unexcused(matches, contexts)
  proof if @is_search_exact() {
    sightings_follow_the_rules(self, line, hits, matches, contexts, faults, banners)
  }

  Sightings { matches, faults, banners }
}

// Returns the matches of phrases, those of contexts, and then the banners.
fn Matcher.sort_by_role(self, hits: [Hit]) -> (List<Match>, List<Match>, List<Banner>) {
  require every at in 1..hits.size { hits[at - 1].end <= hits[at].end }
  claim @are_matches_of(hits, result.0) and @are_contexts_of(hits, result.1)
  claim @are_banners_of(hits, result.2)
  claim are_in_order(result.0, each => each.end)
    and are_in_order(result.1, each => each.end)
    and are_in_order(result.2, banner => banner.end)

  var matches = List<Match>(), contexts = List<Match>(), banners = List<Banner>()
  for at, hit in hits {
    invariant every each in matches { at > 0 and each.end <= hits[at - 1].end }
    invariant every context in contexts { at > 0 and context.end <= hits[at - 1].end }
    invariant every banner in banners { at > 0 and banner.end <= hits[at - 1].end }

    start = hit.end - @texts[hit.needle].size
    roles = @roles[hit.needle]
    spec (earlier_matches, earlier_contexts, earlier_banners) = (matches, contexts, banners)
    for done, role in roles {
      invariant matches == earlier_matches + matches_for(roles[..done], start, hit.end)
      invariant contexts == earlier_contexts + contexts_for(roles[..done], start, hit.end)
      invariant banners == earlier_banners + banners_for(roles[..done], start, hit.end)

      match role {
        :phrase(phrase) => matches.push(Match { phrase, start, end: hit.end })
        :context(phrase) => contexts.push(Match { phrase, start, end: hit.end })
        :begin(id) => banners.push(Banner { test: id, is_begin: true, start, end: hit.end })
        :end(id) => banners.push(Banner { test: id, is_begin: false, start, end: hit.end })
      }
    }

    proof one_more_hit_of_matches(self, hits[..at], hit, start, earlier_matches)
    proof one_more_hit_of_banners(self, hits[..at], hit, start, earlier_banners)
  }

  (matches, contexts, banners)
}
