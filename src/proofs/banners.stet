// Why the banners that are found in a line are each test's own, in the order in which they start.
part of matcher

spec fn roles_at(roles: Map<Text, List<Role>>, text: Str) -> [Role] { roles.get(text) else [] }

spec fn are_roles_for(roles: Map<Text, List<Role>>, phrases: [Phrase], tests: [Test]) -> Bool {
  (every text, listed in roles {
    are_roles_of(text, listed, phrases) and are_banner_roles_of(text, listed, tests)
  })
    and (every phrase in phrases {
      roles.has(phrase.text) and every context in phrase.benign { roles.has(context) }
    })
    and every listed in tests { roles.has(listed.begin) and roles.has(listed.end) }
}

proof fn one_more_test(
  before: Map<Text, List<Role>>,
  after: Map<Text, List<Role>>,
  phrases: [Phrase],
  tests: [Test],
  listed: Test,
) {
  require are_roles_for(before, phrases, tests)
  require every text: Text {
    after.has(text) == (before.has(text) or text == listed.begin or text == listed.end)
      and roles_at(after, text)
        == roles_at(before, text)
          + if text == listed.begin {
            [Role.begin(tests.size)]
          } else if text == listed.end {
            [Role.end(tests.size)]
          } else {
            []
          }
  }

  claim are_roles_for(after, phrases, tests + [listed])

  prove every text, _ in after { are_roles_of(text, roles_at(before, text), phrases) }
  prove every text, roles in after { are_banner_roles_of(text, roles, tests + [listed]) }
}

spec fn banner_text(listed: Test, is_begin: Bool) -> [u8] {
  if is_begin { listed.begin } else { listed.end }
}

spec fn banner_role(id: TestId, is_begin: Bool) -> Role {
  if is_begin { :begin(id) } else { :end(id) }
}

spec fn banner_starts(banners: [Banner], id: TestId, is_begin: Bool) -> [Int] {
  banners
    .filter(banner => banner.test == id and banner.is_begin == is_begin)
    .map(banner => banner.start)
}

spec fn Matcher.is_whole_banner(self, banner: Banner) -> Bool {
  banner.test < @tests.size
    and banner.end == banner.start + banner_text(@tests[banner.test], banner.is_begin).size
}

spec fn Matcher.are_banners_of(self, hits: [Hit], banners: [Banner]) -> Bool {
  (every banner in banners { @is_whole_banner(banner) }) and every id, listed in @tests {
    every needle, text in @texts {
      (if text == listed.begin {
        banner_starts(banners, id, true) == hit_starts(hits, needle, text)
      })
        and if text == listed.end {
          banner_starts(banners, id, false) == hit_starts(hits, needle, text)
        }
    }
  }
}

// The `require` is there because a proof's numbers have no limit, and a Banner's have 64 bits.
spec fn banners_for(roles: [Role], start: Int, end: Int) -> [Banner] {
  require Int.min_value() <= start <= end <= Int.max_value()
  claim every each in result {
    each.start == start and each.end == end and roles.has(banner_role(each.test, each.is_begin))
  }

  claim every id: TestId {
    every is_begin: Bool {
      result.count(each => each.test == id and each.is_begin == is_begin)
        == roles.count_of(banner_role(id, is_begin))
    }
  }

  last = roles.last() else return []
  banners_for(roles[..roles.size - 1], start, end) + match last {
    :begin(id) => [Banner { test: id, is_begin: true, start, end }]
    :end(id) => [Banner { test: id, is_begin: false, start, end }]
    else => []
  }
}

proof fn one_more_hit_of_banners(
  search: Matcher,
  hits: [Hit],
  hit: Hit,
  start: Int,
  banners: [Banner],
) {
  require Int.min_value() <= start,
    search.starts_at(hit, start),
    search.are_banners_of(hits, banners)
  claim search.are_banners_of(
    hits + [hit],
    banners + banners_for(search.roles[hit.needle], start, hit.end),
  )

  added = banners_for(search.roles[hit.needle], start, hit.end)
  text = search.texts[hit.needle]
  prove every banner in added { search.is_whole_banner(banner) }
  prove every id, listed in search.tests {
    banner_starts(added, id, true) == (if listed.begin == text { [start] } else { [] })
      and banner_starts(added, id, false) == (if listed.end == text { [start] } else { [] })
  } by {
    one_start_for_each_role(search.roles[hit.needle], start, hit.end, id, true)
    one_start_for_each_role(search.roles[hit.needle], start, hit.end, id, false)
  }

  prove every id: TestId {
    every is_begin: Bool {
      banner_starts(banners + added, id, is_begin)
        == banner_starts(banners, id, is_begin) + banner_starts(added, id, is_begin)
    }
  }

  prove every needle, each in search.texts {
    hit_starts(hits + [hit], needle, each)
      == hit_starts(hits, needle, each) + if each == text { [start] } else { [] }
  }
}

proof fn one_start_for_each_role(roles: [Role], start: Int, end: Int, id: TestId, is_begin: Bool) {
  require Int.min_value() <= start <= end <= Int.max_value(),
    roles.count_of(banner_role(id, is_begin)) <= 1
  claim banner_starts(banners_for(roles, start, end), id, is_begin)
    == if roles.count_of(banner_role(id, is_begin)) == 1 { [start] } else { [] }
}

spec fn mark_starts(marks: [Mark], is_begin: Bool) -> [Int] {
  marks.filter(mark => mark.is_begin == is_begin).map(mark => mark.start)
}

spec fn is_real(mark: Mark, line: [u8], listed: Test) -> Bool {
  text = banner_text(listed, mark.is_begin)
  appears_at(line, text, mark.start) and mark.end == mark.start + text.size
}

spec fn starts_before(limit: Int, text: [u8], line: [u8]) -> [Int] {
  range_list(0, limit).filter(start => appears_at(line, text, start))
}

proof fn banners_follow_the_rule(search: Matcher, line: [u8], hits: [Hit], banners: [Banner]) {
  require are_all_hits(hits, search.texts, line),
    search.are_banners_of(hits, banners),
    are_in_order(banners, banner => banner.end)
  claim every banner in banners { 0 <= banner.start <= banner.end <= line.size }
  claim every id, listed in search.tests {
    runs.marks_of(banners, id) == rules.marks_before(line.size, line, listed)
  }

  prove every id, listed in search.tests {
    banner_starts(banners, id, true) == occurrences(listed.begin, line)
      and banner_starts(banners, id, false) == occurrences(listed.end, line)
  }

  prove every banner in banners { is_real(banner.mark(), line, search.tests[banner.test]) }
  prove every id, listed in search.tests {
    runs.marks_of(banners, id) == rules.marks_before(line.size, line, listed)
  } by {
    one_test_follows_the_rule(banners, id, line, listed)
  }
}

proof fn one_test_follows_the_rule(banners: [Banner], id: TestId, line: [u8], listed: Test) {
  require banner_starts(banners, id, true) == occurrences(listed.begin, line)
  require banner_starts(banners, id, false) == occurrences(listed.end, line)
  require are_in_order(banners, banner => banner.end)
  require every banner in banners { banner.test != id or is_real(banner.mark(), line, listed) }
  claim runs.marks_of(banners, id) == rules.marks_before(line.size, line, listed)

  marks = runs.marks_of(banners, id)
  starts_are_kept(banners, id, true)
  only_one_order(marks, line.size, line, listed)
}

proof fn starts_are_kept(banners: [Banner], id: TestId, is_begin: Bool) {
  claim mark_starts(runs.marks_of(banners, id), is_begin) == banner_starts(banners, id, is_begin)
}

// Neither of a test's banners contains the other, so they end in the order in which they start.
proof fn neither_holds_the_other(a: Mark, b: Mark, line: [u8], listed: Test) {
  require is_real(a, line, listed), is_real(b, line, listed), b.start <= a.start, a.end <= b.end
  claim a == b

  prove appears_at(
    banner_text(listed, b.is_begin),
    banner_text(listed, a.is_begin),
    a.start - b.start,
  )
}

proof fn only_one_order(marks: [Mark], limit: Int, line: [u8], listed: Test) {
  require limit >= 0, every mark in marks { is_real(mark, line, listed) }
  require are_in_order(marks, mark => mark.end)
  require mark_starts(marks, true) == starts_before(limit, listed.begin, line)
  require mark_starts(marks, false) == starts_before(limit, listed.end, line)
  claim marks == rules.marks_before(limit, line, listed)
  decreases limit

  prove every mark in marks { mark_starts(marks, mark.is_begin).has(mark.start) }
  prove every mark in marks { 0 <= mark.start < limit }

  if limit == 0 { return }

  start = limit - 1
  is_begin = appears_at(line, listed.begin, start)
  is_end = appears_at(line, listed.end, start)
  prove starts_before(limit, listed.begin, line)
    == starts_before(start, listed.begin, line) + if is_begin { [start] } else { [] }
  prove starts_before(limit, listed.end, line)
    == starts_before(start, listed.end, line) + if is_end { [start] } else { [] }
  if not is_begin and not is_end {
    only_one_order(marks, start, line, listed)
    return
  }

  as_begin = Mark { is_begin: true, start, end: start + listed.begin.size }
  as_end = Mark { is_begin: false, start, end: start + listed.end.size }
  if is_begin and is_end {
    if as_begin.end <= as_end.end {
      neither_holds_the_other(as_begin, as_end, line, listed)
    } else {
      neither_holds_the_other(as_end, as_begin, line, listed)
    }

    return
  }

  newest = if is_begin { as_begin } else { as_end }
  prove mark_starts(marks, is_begin).has(start)
  prove marks.has(newest)
  last = marks[marks.size - 1]
  rest = marks[..marks.size - 1]
  neither_holds_the_other(newest, last, line, listed)
  only_one_order(rest, start, line, listed)
}
