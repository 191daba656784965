expect key("Plan.TXT") == key("plan.txt")
expect key("ÉTÉ") == key("e\u{301}te\u{301}")
expect key("STRASSE") == key("Straße")
expect key("resume") != key("résumé")

test "a name that no disk could hold is refused" {
  expect not is_allowed(each("", ".", "..", "a/b", " a", "a\u{a0}", "a\nb", "a\u{0}", "a\u{9b}"))
  expect not is_allowed("a".repeat(256))
  expect is_allowed(each("a b", ".profile", "...", "日本語")) and is_allowed("a".repeat(255))
}

fn numbered(name: Name, in_use: [Str], keeps_extension: Bool = true) -> Name {
  var taken = Taken.new()
  for other in in_use { _ = taken.add(other) }
  taken.add_numbered(name, keeps_extension)
}

expect numbered("plan.txt", []) == "plan (2).txt"
expect numbered("plan.txt", ["PLAN (2).TXT", "plan (3).txt"]) == "plan (4).txt"
expect numbered("site.tar.gz", []) == "site.tar (2).gz"
expect numbered(".profile", []) == ".profile (2)"
expect numbered("v1.2", [], keeps_extension: false) == "v1.2 (2)"

test "a long name is cut to fit, between characters" {
  expect numbered("{"é".repeat(125)}x.docx".last_bytes(254), []) == "{"é".repeat(120)} (2).docx"
  expect numbered("a.{"b".repeat(253)}", []) == "a.{"b".repeat(244)} (2)"
}

test "many names that are cut to one stem all get their own number" {
  var taken = Taken.new()
  for n in 0..5_000 {
    _ = taken.add_numbered("{"a".repeat(250)}{n}", keeps_extension: true)
  }

  expect taken.keys.size == 5_000
}

test "any name can be numbered" (name: Name, keeps_extension: Bool) {
  expect key(numbered(name, [name], keeps_extension)) != key(name)
}
