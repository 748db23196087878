import ./helpers { parse_files }
import ./values
import ./vocabulary { Vocabulary, meaning, mistake_in }

test "a name is declared once" {
  expect mistake_in("areas a\nareas a") == "2:7: `a` is already declared, at plan:1"
  expect mistake_in("areas a\nlist area a = all") == "2:11: `a` is already declared, at plan:1"
  expect mistake_in("category c: x\ncategory c: y") == "2:10: `c` is already declared, at plan:1"
  expect mistake_in("category age: x") == "1:10: `age` is built in, so it can't be a category"
  expect mistake_in("define age 5 = 6") == "1:12: a name for some ages can't begin with a digit"
}

// Expects the later name to be refused, whichever comes first: as an area, as a category, and
// where one is an area and the other is defined.
fn expect_same_name(one: Str, other: Str) {
  for (earlier, later) in [(one, other), (other, one)] {
    for (text, column) in [
      ("areas {earlier}, b\nareas c, {later}", 10),
      ("category {earlier}: v category b: v\ncategory  {later}: w", 11),
      ("areas b, {earlier}\ndefine area {later} = b", 13),
      ("areas b list area {earlier} = b\nareas {later}", 7),
    ] {
      mistake = mistake_in(text)
      expect (text, mistake.cut(' ').0) == (text, "2:{column}:")
      expect mistake.contains("`{earlier}`") and mistake.ends_with(", at plan:1")
    }
  }
}

test "no letter's other case makes a new area or category, however Unicode spells it" {
  for code in 0..=0x1FFFF {
    c = Char.of(u32(code)) else continue
    if not unicode.is_letter(c) or unicode.category(c).label == "Lo" { continue }
    name = "1{c}"
    spelled_out = unicode.nfkd(name)
    var others = Set.of(["1{unicode.title_char(c)}", unicode.lower_simple(name)])
    for spelling in [name, spelled_out] {
      for cased in [unicode.upper(spelling), unicode.lower(spelling)] {
        others.extend([cased, unicode.nfc(cased), unicode.nfd(cased)])
      }
    }

    for other in others {
      is_name = mistake_in("areas {other}") == "no mistake"
      if is_name and unicode.nfkd(other) != spelled_out { expect_same_name(name, other) }
    }
  }
}

test "whole words are the same name in capitals" {
  (name, capitals) = each(
    ("Gießen", "GIESSEN"),
    ("Άργος", "ΆΡΓΟΣ"),
    ("Київ", "КИЇВ"),
    ("Mill", "ＭＩＬＬ"),
    ("Kırşehir", "KIRŞEHİR"),
    ("Kırşehir", "KIRŞEHIR"),  // A spreadsheet that doesn't know Turkish writes this.
  )
  expect_same_name(name, capitals)
}

test "a built-in name can't be a category in any case" {
  (name, built_in) = each(("Area", "area"), ("AREA", "area"), ("aGe", "age"), ("Ａｇｅ", "age"))
  expect mistake_in("category {name}: x")
    == "1:10: `{built_in}` is built in, so it can't be a category"
}

test "no spelling of `total` or `all` can be an area or a value, but any can be another name" {
  word = each("total", "all")
  var names: List<Text> = ["Ｔｏｔａｌ", "ＡＬＬ"]
  for capitals in 1..1 << word.size {
    letters = List.filled_by(word.size, at => {
      letter = word[at..at + 1]
      if ((capitals >> at) & 1) == 1 { letter.upper_ascii() } else { letter }
    })

    names.push(letters.join(""))
  }

  for name in names {
    for marked in ["areas a, ^@, b", "areas a areas ^@", "category b: x category c: ^@, y"] {
      text = marked.replace("^", "").replace("@", name)
      expect (text, mistake_in(text).cut(' ').0) == (text, "1:{marked.cut('^').0.size + 1}:")
    }

    others = "areas @s, Sub@ category @: x define area @ = @s list @ @ = x define age @ = 5"
    expect mistake_in(others.replace("@", name)) == "no mistake"
  }
}

test "names that differ in more than case are distinct" {
  expect mistake_in("areas Mill, Mil, \u{41C}ill, état, Etat, Kır, Kir, ILA, İLA") == "no mistake"
  expect mistake_in("areas Kır\nareas Kir\nareas KİR")
    == "3:7: `KİR` is already declared as `Kir`, at plan:2"
}

test "case still tells other names apart, and matters where a name is used" {
  expect meaning("category grade: a, A", "grade", "A") == values.range(1, none)
  expect meaning("areas a, b define area x = a define area X = b", "area", "X")
    == values.range(1, none)
  expect mistake_in("areas Age, Sex, a category sex: f define sex A = f") == "no mistake"
  expect mistake_in("areas Mill\ndefine area x = mill") == "2:17: unknown area `mill`"
  expect mistake_in("category sex: f\ndefine Sex x = f")
    == "2:8: `Sex` isn't `area`, `age` or a declared category"
}

test "an area and a defined name clash just if those two are the same name" {
  expect mistake_in("areas Kır define area Kir = Kır list area KİR = Kır") == "no mistake"
  expect mistake_in("areas Kır define area KİR = Kır areas Kir")
    == "1:39: `Kir` is already declared as `KİR`, at plan:1"
}

// Two files are shown with the same name if their names differ only in unprintable characters.
test "the later of two names is refused, even in files that are shown with the same name" {
  (area, defined) = ("areas a, town", "define area Town = a")
  expect Vocabulary(parse_files(["\n{area}", defined])) fails Mistake {
    message: "`Town` is already declared as `town`, at plan:2",
    ..,
  }

  expect Vocabulary(parse_files(["\n{defined}", area])) fails Mistake {
    message: "`town` is already declared as `Town`, at plan:2",
    ..,
  }
}
