// The lemmas that theorems.stet needs.
part of board

proof fn a_total_needs_a_finding(found: [Finding], id: PhraseId) {
  require every finding in found { finding.count >= 1 }
  claim findings.total(found, id) >= 0
    and (findings.total(found, id) > 0) == any finding in found { finding.phrase == id }
}

proof fn faults_are_counted(lines: [List<u8>], phrase: Phrase) {
  claim rules.fault_starts(lines, phrase).size == rules.count_in(lines, phrase)

  if lines.size > 0 { faults_are_counted(lines[..lines.size - 1], phrase) }
}

proof fn no_end_means_no_run(lines: [List<u8>], listed: Test) {
  require every line in lines { not line.contains(listed.end) }
  claim rules.runs_in(lines, listed).is_empty()
  claim every mark in rules.marks_in(lines, listed) { mark.is_begin }

  if lines.size > 0 { no_end_means_no_run(lines[..lines.size - 1], listed) }
  prove every mark in rules.marks_in(lines, listed) { mark.is_begin }
}
