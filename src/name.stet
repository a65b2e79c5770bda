// The name of one file or folder, and when two names collide.
import unicode

// Two names collide if their keys are equal.
pub type Name { pub readonly text: Text, pub readonly key: Text }
  claim @key == key_of(@text)
  claim is_proper(@text)

// In a path, it stands for one thing in its folder. In a script, it stays on one line.
pub spec fn is_proper(text: [u8]) -> Bool {
  text != ""
    and text != "."
    and text != ".."
    and every byte in text { byte is not ('/' | '\n' | '\0') }
}

pub table Problem | message: Str {
  empty           | "a name can't be empty"
  dots            | "a name can't be . or .."
  slash           | "a name can't contain a slash"
  line_break      | "a name can't contain a line break or a NUL"
}

pub fn Name.parse(text: Str) -> Name {
  claim succeeds == is_proper(text)
  claim if succeeds { result.text == text }

  if text.is_empty() { fail Problem.empty }
  if text == "." or text == ".." { fail Problem.dots }
  if text.has('/') { fail Problem.slash }
  if text.has('\n') or text.has('\0') { fail Problem.line_break }
  Name { text, key: key_of(text) }
}

// Leaves out capitalization, and whether an accent is a character of its own, since some drives
// ignore that too. Spaces count, which is why this isn't `unicode.name_key`.
pub fn key_of(text: Str) -> Text {
  if text.is_ascii() { return text.lower_ascii() }
  unicode.nfd(unicode.fold_full(unicode.nfd(text)))
}

// Returns the first of reorg-temp-1, reorg-temp-2 and so on that's free.
pub fn temporary(lowest: Int = 1, is_free: fn(Name) -> Bool) -> Name {
  first_free(lowest, number => "reorg-temp-{number}", is_free)
}

// Most drives allow a name this many bytes. One that already has a longer name allows that.
const usual_limit = 255

// For report.doc, returns the first of "report (2).doc", "report (3).doc" and so on that's free. A
// long name loses the end of its stem, to make room for the number.
pub fn Name.numbered(self, has_extension: Bool, is_free: fn(Name) -> Bool) -> Name {
  stem_size = if has_extension { stem_of(@text).size } else { @text.size }
  first_free(2, number => {
    ending = " ({number}){@text[stem_size..]}"
    @text[..stem_size].first_bytes(max(@text.size, usual_limit) - ending.size) + ending
  }, is_free)
}

// Leaves out the extension. What follows the last dot isn't one if it's most of a long name.
fn stem_of(text: Str) -> Str {
  (stem, some(extension)) = text.cut_last('.') else return text
  if stem.is_empty() or extension.size > usual_limit / 2 { text } else { stem }
}

fn first_free(lowest: Int, spelled: fn(Int) -> Text, is_free: fn(Name) -> Bool) -> Name {
  var number = lowest
  loop {
    candidate = Name.parse(spelled(number)) catch _ { panic("a number doesn't spoil a name") }
    if is_free(candidate) { return candidate }
    number += 1
  }
}

test "names collide if they differ only in capitalization" {
  (one, other) = each(
    ("Report.DOC", "report.doc"),
    ("ÉTÉ", "été"),
    ("ΟΔΟΣ", "οδος"),
    ("STRASSE", "straße"),
    ("caf\u{e9}", "CAFE\u{301}"),
  )
  expect Name.parse(one).key == Name.parse(other).key
}

test "every letter collides with its other case" {
  for code in 0..0x20000 {
    letter = Char.of(u32(code)) else continue
    text = "{letter}"
    expect key_of(unicode.lower(text)) == key_of(text)

    // Unicode's default rules keep Turkish's dotless i apart from I.
    expect (key_of(unicode.upper(text)) == key_of(text)) == (letter != 'ı')
  }
}

test "the shortcut for ASCII agrees with the full rule" {
  for code in 0..128 {
    text = "{Char(u8(code))}"
    expect key_of(text) + key_of("é") == key_of("{text}é")
  }
}

test "accents and spaces tell names apart" {
  expect key_of("resume") != key_of("résumé")
  expect key_of("notes") != key_of("notes ")
}

test "a name is one part of a path" {
  expect Name.parse("") fails :empty
  expect Name.parse(each(".", "..")) fails :dots
  expect Name.parse("a/b") fails :slash
  expect Name.parse(each("a\nb", "a\0")) fails :line_break
  expect Name.parse("...").text == "..."
}

test "a number goes before a file's extension" {
  expect Name.parse("a.b.doc").numbered(true, _ => true).text == "a.b (2).doc"
  expect Name.parse(".profile").numbered(true, _ => true).text == ".profile (2)"
  expect Name.parse("v1.0").numbered(false, other => other.text != "v1.0 (2)").text == "v1.0 (3)"
}

test "a long name is shortened to make room for its number" {
  long = Name.parse("{"文".repeat(83)}.doc")
  expect long.numbered(true, _ => true).text == "{"文".repeat(82)} (2).doc"
}

test "wherever a name fits, so does its numbered one" {
  (letter, size, taken) = (each("a", "é", "文", "😀"), each(235..=262), each(0, 8, 98))
  filler = letter.repeat(size / letter.size)
  original = Name.parse(each(filler, "{filler}.doc", "a.{filler}"))
  var tried = Set<Text>()
  found = original.numbered(true, candidate => tried.add(candidate.key) and tried.size > taken)

  expect found.text.size <= max(original.text.size, 255)
  expect found.text.contains(" ({taken + 2})") and found.text.size > original.text.size - 4
  expect found.text.ends_with(".doc") == original.text.ends_with(".doc")
}
