fn lengths_in(line: Str) -> List<Text> {
  words = line.replace("(", " ").replace(")", " ").replace(";", " ").split(' ').list()
  words.filter(word => not word.is_empty() and word[0].is_digit()).map(word => Text(word))
}

// Each length in the lines that begin like this, and whether it's a width or a height.
fn limits(start: Str, separator: Str) -> List<(Text, Bool)> {
  lines = sheet.utf8_lossy().lines().filter(line => line.trim().starts_with(start))
  parts = lines.flat_map(line => line.split_text(separator).list().map(part => Text(part)))
  found = parts.flat_map(part => lengths_in(part).map(length => (length, part.contains("width"))))
  Set.of(found).keys().sorted()
}

test "the media queries use just the limits that are named" {
  named = limits("--limit-", separator: ";")
  expect named.size > 0 and limits("@media", separator: ")") == named
}
