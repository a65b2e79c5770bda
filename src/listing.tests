fn paths(listing: Str) -> List<Text> { parse(listing).paths() }

fn problems(listing: [u8]) -> List<Text> {
  _ = parse(listing) catch e {
    return e.problems.map(problem => "{problem.line_number}: {problem.message}")
  }

  []
}

test "folders are those with a slash or with something below them, in any order" {
  expect paths("a\na/b/c\nempty\nempty/\nfile\n") == ["a/", "a/b/", "a/b/c", "empty/", "file"]
  expect paths("a/b\na") == ["a/", "a/b"]
}

test "it reads what find prints, and what Windows editors save" {
  expect paths(".\n./a\n./a/b\n") == ["a/", "a/b"]
  expect paths("\u{feff}./\r\na\r\n\r\nb\r\n") == ["a", "b"]
}

test "in other listings, a CR is part of a name" {
  expect paths("Icon\r\nIcon\n") == ["Icon", "Icon\r"]
}

test "a listing may be empty or repeat itself, and spaces are part of a name" {
  expect paths("").is_empty()
  expect paths("a\na\na \n a") == [" a", "a", "a "]
}

test "every collision is named, once" {
  expect problems("Docs/a\ndocs/b\nx\nX/\ndocs/c")
    == ["2: docs collides with Docs", "4: X collides with x"]
}

test "a path can't lead outside the top folder" {
  expect problems("a/../b\na//b") == ["1: a name can't be . or ..", "2: a name can't be empty"]
  expect problems(each("/etc/passwd", "/", "/a\n/b"))
    == ["1: a path has to start at the drive's top folder, with no slash first"]
}

test "a path that isn't UTF-8 is refused" {
  expect problems(['a', '\n', 0xe9]) == ["2: the path isn't UTF-8"]
}

type Piece = lower | upper | slash | dot | line_break

test "whatever is read can be listed and read again" (pieces: List<Piece>) {
  listing = pieces.map(piece => ["a", "A", "/", ".", "\n"][Int(piece)]).join("")
  first = paths(listing) catch _ { return }
  expect paths(first.join("\n")) == first
}

const odd_names: List<Text> = ["a", "A", ".a", "#a", " a", "a ", "a\\b", "...", "é", "-"]

// A line of a listing. Each number picks one of the names above.
data Line { first: u8, rest: Below, has_slash: Bool, has_dot: Bool }
type Below = List<u8> where it.size <= 3
type Lines = List<Line> where it.size <= 8

test "the tree has just the listed paths and their folders, unless two of those collide" (
  lines: Lines,
) {
  var listing = "", expected = Set<Text>(), folders = Set<Text>()
  for line in lines {
    names = ([line.first] + line.rest).map(pick => odd_names[pick % odd_names.size])
    path = names.join("/")
    listing.add(
      "{if line.has_dot { "./" } else { "" }}{path}{if line.has_slash { "/" } else { "" }}\n"
    )
    expected.add(path)
    if line.has_slash { folders.add(path) }
    for size in 1..names.size { folders.add(names[..size].join("/")) }
  }

  expected.add_all(folders)
  if Set.of(expected.map(path => path.lower_ascii())).size < expected.size {
    expect parse(listing) fails Invalid { .. }
  } else {
    expect paths(listing)
      == expected.map(path => if folders.has(path) { "{path}/" } else { path }).sorted()
  }
}
