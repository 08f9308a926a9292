test "a file is named after its language" {
  expect for_languages(["Old Norse", "Русский", "!Xóõ"])
    == ["old-norse.svg", "русский.svg", "xóõ.svg"]
}

test "a name can't lead out of the folder" {
  expect for_languages(["../../etc/x", "..", "a\\b\u{0}"])
    == ["etc-x.svg", "language.svg", "a-b.svg"]
}

test "no panel replaces another" {
  expect for_languages(["Network", "a b", "a-b", "a b 2"])
    == ["network-2.svg", "a-b.svg", "a-b-2.svg", "a-b-2-2.svg"]
}

test "any languages get short names that all differ" (languages: List<Text>) {
  long = "ж".repeat(200)
  names = for_languages(languages + languages + ["{long}a", "{long}b"]) + [overview]
  expect Set.of(names.map(name => unicode.name_key(name))).size == names.size
  expect names.all(name => name.size < 120 and not name.contains("/") and not name.starts_with("."))
}
