test "a path that could be spelled another way is refused" {
  word = each("", "/a", "a/", "a//b", "./a", "a/../b", "a/%2E%2E/b", "a%2F%2Fb", "a%", "%FF")
  expect parse_file(word) is none
}

test "a path has 4,096 bytes at most, however they're escaped" {
  expect parse_file("%20".repeat(4_096)) is not none
  expect parse_file("a".repeat(4_097)) is none
}

expect escape("my docs/100%*é\n") == "my%20docs/100%25%2A%C3%A9%0A"

test "any text is escaped as one word, which reads back the same" (text: Text) {
  expect escape(text).bytes.all(c => c is '!'..='~')
  expect escaped_size(text) == escape(text).size
  expect unescape(escape(text)) == if text.size <= 4_096 { some(text) } else { none }
}

expect parse_folder("/") == "" and parse_folder("a/b%20c/") == "a/b c/"
expect parse_folder(each("", "a", "//", "/a/", "a//", "../")) is none
expect folders_around("a/b/c") == ["a/b/", "a/", ""]
expect folders_around("a/b/") == ["a/b/", "a/", ""]
