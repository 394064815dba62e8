test "reads each phrase with its severity and its contexts" {
  source = """
    # Memory
    critical: ECC error
      benign: EINJ: ECC error
      benign: no ECC error found

    warning: link down
    info: boot #2
    """

  expect parse(source) == [
    Phrase {
      text: "ECC error",
      severity: :critical,
      benign: ["EINJ: ECC error", "no ECC error found"],
    },
    Phrase { text: "link down", severity: :warning },
    Phrase { text: "boot #2", severity: :info },
  ]
}

test "reads a file that was saved on Windows" {
  expect parse("\u{feff}info: a\r\ninfo: b\r\n").map(phrase => phrase.text) == ["a", "b"]
}

expect parse(`info: " CE "`)[0].text == " CE "
expect parse(`info: ""quoted""`)[0].text == `"quoted"`
expect parse(`info: "sda" is gone`)[0].text == `"sda" is gone`
expect parse(`info: "`)[0].text == `"`

expect parse("ECC error") fails Invalid.line(1, :unknown_label)
expect parse("# a\n\nfatal: ECC error") fails Invalid.line(3, :unknown_label)
expect parse("critical:  ") fails Invalid.line(1, :no_text)
expect parse(`critical: ""`) fails Invalid.line(1, :no_text)
expect parse("critical: a\nbenign:") fails Invalid.line(2, :no_text)
expect parse("critical: a\ninfo: a") fails Invalid.line(2, :repeated_phrase)
expect parse("benign: a") fails Invalid.line(1, :orphan_context)
expect parse("critical: a\ninfo: b\nbenign: no a") fails Invalid.line(3, :unrelated_context)
expect parse("# nothing yet\n") fails Invalid.no_phrases
