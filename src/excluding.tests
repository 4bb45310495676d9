import system
import ./plain

expect ["a.tmp", ".tmp", "a.tmp.tmp", "*.tmp"].all(name => matches("*.tmp", name))
expect ["a.tmp.txt", "a.TMP", "atmp", "tmp"].all(name => not matches("*.tmp", name))
expect matches("T*.d*", "Thumbs.db") and not matches("T*.d*", "thumbs.db")
expect matches("a*a", "aa") and not matches("a*a", "a")
expect matches("*", ".hidden") and matches("**", "a\nb") and matches("*", "*a")
expect matches("*.tmp", system.decode_file_name([0xff, '.', 't', 'm', 'p']))

test "what's special to a shell stands for itself" {
  (pattern, other) = each(("?", "a"), ("[a]", "a"), (`\a`, "a"), (`{a,b}`, "a"), (`\*`, "*"))
  expect matches(pattern, pattern) and not matches(pattern, other)
}

test "many stars take no time on a long name" {
  expect not matches("*a".repeat(100) + "b", "a".repeat(255))
}

expect ["cache", "cache/x", "a/cache", "a/cache/b/c"].all(path => excludes_path(["cache"], path))
expect ["cached", "a/my-cache/x", "ca/che"].all(path => not excludes_path(["cache", "c*he-"], path))
expect not excludes_path(["a*b"], "a/b") and not excludes_path([], "a")

table Symbol | text: Str {
  a          | "a"
  acute      | "é"
  grave      | "è"
  star       | "*"
  slash      | "/"
}

fn spell(symbols: [Symbol]) -> Text { symbols.first_items(8).map(symbol => symbol.text).join("") }

test "a path is excluded just if the plain version says so" (
  patterns: List<List<Symbol>>,
  path: List<Symbol>,
) {
  texts = patterns.map(pattern => spell(pattern)).filter(text => is_pattern(text))
  expect excludes_path(texts, spell(path)) == plain.is_excluded(spell(path), texts)
}
