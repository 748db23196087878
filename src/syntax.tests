import ./helpers { parse, place_at }
import ./reader

fn mistake_in(text: Str) -> Text {
  _ = parse(text) catch e { return "{e.place.line}:{e.place.column}: {e.message}" }
  "no mistake"
}

fn texts(words: [Word]) -> List<Text> { words.map(word => word.text) }

test "names may have hyphens, digits and accents, and lists may span lines" {
  statements =
    parse("\u{FEFF}areas Stoke-on-Trent, # the first\r\n  101.02,\tOrléans\nareas King's")
  expect texts(statements.areas) == ["Stoke-on-Trent", "101.02", "Orléans", "King's"]
  expect statements.areas[2].place == place_at(2, 11)
}

test "an accent may be written as a character of its own" {
  expect texts(parse("areas Orle\u{301}ans").areas) == ["Orle\u{301}ans"]
}

test "a comment runs from the first # to the end of its line" {
  statements = parse("table t # withhold t # not yet\nprotect p")
  expect statements.withholdings.is_empty() and statements.protections.size == 1
}

test "no short line loses a word, except to a comment that the plain reader sees too" {
  file = place_at(1, 1).file
  line_end = each("", "\n", "\r\nb")
  var lines: List<Text> = [""]
  for _ in 0..6 {
    lines = lines.flat_map(line => ["a", ",", " ", "\t", "#"].map(last => line + last))
    for line in lines {
      text = line + line_end
      found = texts(tokens_of(file, text)).join(" ") catch e { "refused at {e.place.column}" }
      expected = (reader.words_of(text) + [""]).join(" ") catch _ {
        "refused at {line.cut('#').0.size + 1}"
      }

      expect (text, found) == (text, expected)
    }
  }
}

test "a table has conditions and breakdowns" {
  layout = parse(
    "table t\n where area: a or b\n by age: 0-9 step 5, 10+, total\n by sex\nprotect p"
  ).tables[0]
  expect texts(layout.conditions[0].choice) == ["a", "b"]
  expect layout.breakdowns[0].items is [:steps(_, _), :choice(_), :total(_)]
  expect layout.breakdowns[1].items is [:each(_)]
}

test "a withholding has a label or a star for each breakdown" {
  labels = parse("withhold t[a or b, *, total, all]").withholdings[0].labels
  expect labels.map(label => label.map(words => texts(words).join("|")) else "*")
    == ["a|b", "*", "total", "all"]
}

test "`keep` starts a statement, and can't be a name" {
  statements = parse("keep t[a, *] keep u areas Keep, keeper")
  expect statements.keeps.map(keep => keep.labels.size) == [2, 0]
  expect statements.withholdings.is_empty()
  expect mistake_in("table keep") == "1:7: expected a name, but found the keyword `keep`"
}

test "a mistake says where it is and what was expected" {
  expect mistake_in("areas a,\ntable t")
    == "2:1: expected an area's name, but found the keyword `table`"
  expect mistake_in("category sex f, m") == "1:14: expected `:`, but found `f`"
  expect mistake_in("withhold t[a\n\n") == "1:13: expected `]`, but found the end of the file"
  expect mistake_in("areas é; b") == "1:8: unexpected character `;`"
  expect mistake_in("table t by age: 0–4") == "1:18: unexpected character U+2013"
  expect mistake_in("table t\n  wehre sex: f")
    == "2:3: expected areas, category, define, list, table, protect, impossible, withhold or keep, "
      + "but found `wehre`"
}

test "an `impossible` has at least one `where`, and no `by`" {
  expect parse("impossible x where age: 0-15\n where job: a or b").impossibles[0].conditions.size
    == 2
  expect mistake_in("impossible x table t") == "1:12: `x` needs a `where`, to say who is impossible"
  expect mistake_in("impossible x where age: 5 by sex") == "1:27: an `impossible` can't have a `by`"
  expect mistake_in("table impossible")
    == "1:7: expected a name, but found the keyword `impossible`"
}

test "a comma can't be mistaken for `or`" {
  expect mistake_in("define area north = a, b").starts_with("1:22: expected areas")
  expect mistake_in("protect p where area: a, b").starts_with("1:24: expected areas")
}

test "a comment can't swallow a file whose lines end with CR" {
  expect mistake_in("# mine\rtable t\r")
    == "1:7: lines have to end with LF or CR LF, and not with CR alone"
}

test "a comment can't swallow a table that follows another kind of line break" {
  (line_break, name) = each(
    ("\u{B}", "U+000B"),
    ("\u{C}", "U+000C"),
    ("\u{85}", "U+0085"),
    ("\u{2028}", "U+2028"),
    ("\u{2029}", "U+2029"),
  )
  expect mistake_in("# Zoë{line_break}table t")
    == "1:6: lines have to end with LF or CR LF, and not with {name}"
}

fn is_unseen(c: Char) -> Bool {
  unicode.is_default_ignorable(c) or unicode.category(c).label is "Cc" | "Cf" | "Zs" | "Zl" | "Zp"
}

test "no character that can't be seen ever becomes part of a name" {
  var hidden = List<Text>()
  for code in 0..=0x10FFFF {
    c = Char.of(u32(code)) else continue
    if not is_unseen(c) { continue }
    statements = parse("areas a{c}, {c}b") catch _ { continue }
    if texts(statements.areas) != ["a", "b"] { hidden.push(code_point(c)) }
  }

  expect hidden == []
}

test "any text is read or refused" (text: Text) { _ = mistake_in(text) }
