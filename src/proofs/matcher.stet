// Why the matches that are left in a line are those that the spec's rule leaves.
part of matcher

spec fn Matcher.is_whole_phrase(self, fault: Match) -> Bool {
  fault.phrase < @phrases.size and fault.end == fault.start + @phrases[fault.phrase].text.size
}

spec fn Matcher.are_faults_of(self, hits: [Hit], faults: [Match]) -> Bool {
  (every fault in faults { @is_whole_phrase(fault) }) and every id, phrase in @phrases {
    every needle, text in @texts {
      if text == phrase.text { starts_of(faults, id) == hit_starts(hits, needle, text) }
    }
  }
}

spec fn Matcher.are_contexts_of(self, hits: [Hit], contexts: [Match]) -> Bool {
  every context: Match {
    contexts.has(context) == any hit in hits { @is_context_at(hit, context) }
  }
}

spec fn Matcher.is_context_at(self, hit: Hit, context: Match) -> Bool {
  0 <= hit.needle < @texts.size
    and context.phrase < @phrases.size
    and @phrases[context.phrase].benign.has(@texts[hit.needle])
    and context.end == hit.end
    and context.start == hit.end - @texts[hit.needle].size
}

proof fn excuses_follow_the_rule(
  search: Matcher,
  line: [u8],
  hits: [Hit],
  faults: [Match],
  contexts: [Match],
) {
  require are_all_hits(hits, search.texts, line)
  require search.are_faults_of(hits, faults), search.are_contexts_of(hits, contexts)
  claim every id, phrase in search.phrases {
    starts_of(faults.filter(fault => not excuses.is_excused(fault, contexts)), id)
      == unexcused_starts(phrase, line)
  }

  prove every fault in faults {
    excuses.is_excused(fault, contexts)
      == is_in_context(search.phrases[fault.phrase], line, fault.start)
  } by {
    excused_means_in_context(search, line, hits, contexts, fault)
  }

  prove every id, phrase in search.phrases {
    starts_of(faults.filter(fault => not excuses.is_excused(fault, contexts)), id)
      == unexcused_starts(phrase, line)
  } by {
    filter_by_start(faults, contexts, id, phrase, line)
  }
}

proof fn filter_by_start(
  faults: [Match],
  contexts: [Match],
  id: PhraseId,
  phrase: Phrase,
  line: [u8],
) {
  require every fault in faults {
    if fault.phrase == id {
      excuses.is_excused(fault, contexts) == is_in_context(phrase, line, fault.start)
    }
  }

  claim starts_of(faults.filter(fault => not excuses.is_excused(fault, contexts)), id)
    == starts_of(faults, id).filter(start => not is_in_context(phrase, line, start))

  if faults.size > 0 {
    filter_by_start(faults[..faults.size - 1], contexts, id, phrase, line)
  }
}

proof fn excused_means_in_context(
  search: Matcher,
  line: [u8],
  hits: [Hit],
  contexts: [Match],
  fault: Match,
) {
  require are_all_hits(hits, search.texts, line), search.are_contexts_of(hits, contexts)
  require search.is_whole_phrase(fault)
  claim excuses.is_excused(fault, contexts)
    == is_in_context(search.phrases[fault.phrase], line, fault.start)

  phrase = search.phrases[fault.phrase]

  // Each context that was found is really in the line.
  prove every context in contexts {
    if context.phrase == fault.phrase
        and context.start <= fault.start
        and fault.end <= context.end {
      is_in_context(phrase, line, fault.start)
    }
  } by {
    prove any hit in hits { search.is_context_at(hit, context) }
    if hits.first_where(hit => search.is_context_at(hit, context)) is some(hit) {
      text = search.texts[hit.needle]
      starts_are_of_hits(hits, hit.needle, text, context.start)
    }
  }

  // And each one that's in the line was found.
  prove every needle, text in search.texts {
    every at in occurrences(text, line) {
      if phrase.benign.has(text) and at <= fault.start and fault.end <= at + text.size {
        excuses.is_excused(fault, contexts)
      }
    }
  } by {
    if hits.first_where(hit => hit.needle == needle and hit.end == at + text.size) is some(hit) {
      context = Match { phrase: fault.phrase, start: at, end: hit.end }
      prove if phrase.benign.has(text) { search.is_context_at(hit, context) }
    }
  }
}

proof fn starts_are_of_hits(hits: [Hit], needle: Int, text: Str, start: Int) {
  claim hit_starts(hits, needle, text).has(start)
    == any hit in hits { hit.needle == needle and hit.end == start + text.size }
}
