// Why the matches that are left in a line are those that the spec's rule leaves.
part of matcher

pub spec fn Matcher.is_whole_phrase(self, each: Match) -> Bool {
  each.phrase < @phrases.size and each.end == each.start + @phrases[each.phrase].text.size
}

spec fn Matcher.are_matches_of(self, hits: [Hit], matches: [Match]) -> Bool {
  (every each in matches { @is_whole_phrase(each) }) and every id, phrase in @phrases {
    every needle, text in @texts {
      if text == phrase.text { starts_of(matches, id) == hit_starts(hits, needle, text) }
    }
  }
}

spec fn Matcher.are_contexts_of(self, hits: [Hit], contexts: [Match]) -> Bool {
  every context: Match {
    contexts.has(context) == any hit in hits { @is_context_at(hit, context) }
  }
}

spec fn Matcher.is_context_at(self, hit: Hit, context: Match) -> Bool {
  0 <= hit.needle < @texts.size
    and context.phrase < @phrases.size
    and @phrases[context.phrase].benign.has(@texts[hit.needle])
    and context.end == hit.end
    and context.start == hit.end - @texts[hit.needle].size
}

// The `require` is there because a proof's numbers have no limit, and a Match's have 64 bits.
spec fn matches_for(roles: [Role], start: Int, end: Int) -> [Match] {
  require Int.min_value() <= start <= end <= Int.max_value()
  claim every each in result {
    each.start == start and each.end == end and roles.has(:phrase(each.phrase))
  }

  claim every id: PhraseId {
    result.count(each => each.phrase == id) == roles.count_of(:phrase(id))
  }

  last = roles.last() else return []
  matches_for(roles[..roles.size - 1], start, end)
    + if last is :phrase(phrase) { [Match { phrase, start, end }] } else { [] }
}

spec fn contexts_for(roles: [Role], start: Int, end: Int) -> [Match] {
  require Int.min_value() <= start <= end <= Int.max_value()
  claim every each: Match {
    result.has(each)
      == (each.start == start and each.end == end and roles.has(:context(each.phrase)))
  }

  last = roles.last() else return []
  contexts_for(roles[..roles.size - 1], start, end)
    + if last is :context(phrase) { [Match { phrase, start, end }] } else { [] }
}

spec fn Matcher.starts_at(self, hit: Hit, start: Int) -> Bool {
  0 <= hit.needle < @texts.size and start == hit.end - @texts[hit.needle].size
}

proof fn one_more_hit_of_matches(
  search: Matcher,
  hits: [Hit],
  hit: Hit,
  start: Int,
  matches: [Match],
) {
  require Int.min_value() <= start,
    search.starts_at(hit, start),
    search.are_matches_of(hits, matches)
  claim search.are_matches_of(
    hits + [hit],
    matches + matches_for(search.roles[hit.needle], start, hit.end),
  )

  added = matches_for(search.roles[hit.needle], start, hit.end)
  prove every id, phrase in search.phrases {
    starts_of(added, id) == if phrase.text == search.texts[hit.needle] { [start] } else { [] }
  } by {
    prove starts_of(added, id).size == Int(phrase.text == search.texts[hit.needle])
  }
}

proof fn sightings_follow_the_rules(
  search: Matcher,
  line: [u8],
  hits: [Hit],
  matches: List<Match>,
  contexts: [Match],
  faults: List<Match>,
  banners: List<Banner>,
) {
  require are_all_hits(hits, search.texts, line), search.are_matches_of(hits, matches)
  require search.are_contexts_of(hits, contexts), search.are_banners_of(hits, banners)
  require are_in_order(matches, each => each.end), are_in_order(banners, banner => banner.end)
  require faults == matches.filter(each => not excuses.is_excused(each, contexts))
  claim search.describes(Sightings { matches, faults, banners }, line)

  excuses_follow_the_rule(search, line, hits, matches, contexts)
  matches_are_in_the_line(search, line, hits, matches)
  banners_follow_the_rule(search, line, hits, banners)
}

proof fn matches_are_in_the_line(search: Matcher, line: [u8], hits: [Hit], matches: [Match]) {
  require are_all_hits(hits, search.texts, line), search.are_matches_of(hits, matches)
  claim every id, phrase in search.phrases {
    starts_of(matches, id) == occurrences(phrase.text, line)
  }

  claim every each in matches { 0 <= each.start <= each.end <= line.size }

  prove every each in matches { starts_of(matches, each.phrase).has(each.start) }
}

proof fn excuses_follow_the_rule(
  search: Matcher,
  line: [u8],
  hits: [Hit],
  matches: [Match],
  contexts: [Match],
) {
  require are_all_hits(hits, search.texts, line)
  require search.are_matches_of(hits, matches), search.are_contexts_of(hits, contexts)
  claim every id, phrase in search.phrases {
    starts_of(matches.filter(each => not excuses.is_excused(each, contexts)), id)
      == unexcused_starts(phrase, line)
  }

  prove every each in matches {
    excuses.is_excused(each, contexts)
      == is_in_context(search.phrases[each.phrase], line, each.start)
  } by {
    excused_means_in_context(search, line, hits, contexts, each)
  }

  prove every id, phrase in search.phrases {
    starts_of(matches.filter(each => not excuses.is_excused(each, contexts)), id)
      == unexcused_starts(phrase, line)
  } by {
    filter_by_start(matches, contexts, id, phrase, line)
  }
}

proof fn filter_by_start(
  matches: [Match],
  contexts: [Match],
  id: PhraseId,
  phrase: Phrase,
  line: [u8],
) {
  require every each in matches {
    if each.phrase == id {
      excuses.is_excused(each, contexts) == is_in_context(phrase, line, each.start)
    }
  }

  claim starts_of(matches.filter(each => not excuses.is_excused(each, contexts)), id)
    == starts_of(matches, id).filter(start => not is_in_context(phrase, line, start))

  if matches.size > 0 {
    filter_by_start(matches[..matches.size - 1], contexts, id, phrase, line)
  }
}

proof fn excused_means_in_context(
  search: Matcher,
  line: [u8],
  hits: [Hit],
  contexts: [Match],
  found: Match,
) {
  require are_all_hits(hits, search.texts, line), search.are_contexts_of(hits, contexts)
  require search.is_whole_phrase(found)
  claim excuses.is_excused(found, contexts)
    == is_in_context(search.phrases[found.phrase], line, found.start)

  phrase = search.phrases[found.phrase]

  // Each context that was found is really in the line.
  prove every context in contexts {
    if context.phrase == found.phrase
        and context.start <= found.start
        and found.end <= context.end {
      is_in_context(phrase, line, found.start)
    }
  } by {
    prove any hit in hits { search.is_context_at(hit, context) }
    if hits.first_where(hit => search.is_context_at(hit, context)) is some(hit) {
      text = search.texts[hit.needle]
      starts_are_of_hits(hits, hit.needle, text, context.start)
    }
  }

  // And each one that's in the line was found.
  prove every needle, text in search.texts {
    every at in occurrences(text, line) {
      if phrase.benign.has(text) and at <= found.start and found.end <= at + text.size {
        excuses.is_excused(found, contexts)
      }
    }
  } by {
    if hits.first_where(hit => hit.needle == needle and hit.end == at + text.size) is some(hit) {
      context = Match { phrase: found.phrase, start: at, end: hit.end }
      prove if phrase.benign.has(text) { search.is_context_at(hit, context) }
    }
  }
}

proof fn starts_are_of_hits(hits: [Hit], needle: Int, text: Str, start: Int) {
  claim hit_starts(hits, needle, text).has(start)
    == any hit in hits { hit.needle == needle and hit.end == start + text.size }
}
