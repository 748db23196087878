// Reads the text of a plan into statements. README.md describes the language.
import scan
import unicode
import ./plan { File, Place }

pub data Mistake { place: Place, message: Text }

pub data Word { text: Text, place: Place }

// Values that are joined by `or`. There's at least one.
pub type Choice = List<Word>

// One item of a `by` or a `list`.
pub type Item = choice(Choice) | steps(range: Word, width: Word) | each(Place) | total(Place)

pub data Condition { dimension: Word, choice: Choice }
pub data Breakdown { dimension: Word, items: List<Item> }

// What a `table` or a `protect` counts, or whom an `impossible` rules out.
pub data Layout { name: Word, conditions: List<Condition>, breakdowns: List<Breakdown> }

pub data Category { name: Word, values: List<Word> }

// A name for some values, which are either joined into one set or listed as separate rows.
pub data Definition { dimension: Word, name: Word, meaning: Meaning }
pub type Meaning = joined(Choice) | listed(List<Item>)

// The cells that a `withhold` or a `keep` names. `place` is that word's, and a label of none is
// a `*`.
pub data Selection { place: Place, table_name: Word, labels: List<Choice?> }

// The statements of all the files. They may refer to each other in any order.
pub data Statements {
  file_count: Size = 0,
  areas: List<Word> = [],
  categories: List<Category> = [],
  definitions: List<Definition> = [],
  tables: List<Layout> = [],
  protections: List<Layout> = [],
  impossibles: List<Layout> = [],
  withholdings: List<Selection> = [],
  keeps: List<Selection> = [],
}

const keywords = Set.of(
  "areas category define list table protect impossible withhold keep where by or step each all total".words()
    .map(word => copy word)
)

pub fn Word.mistake(self, message: Str) -> Mistake { Mistake { place: @place, message } }

fn is_word_char(c: Char) -> Bool {
  // Some letters and accents are blank, and could make one name look like several words.
  if unicode.is_default_ignorable(c) { return false }

  is_accent = unicode.category(c).label.starts_with("M")
  c is '0'..='9' | '_' | '-' | '+' | '.' | '\'' or unicode.is_letter(c) or is_accent
}

// An editor may start a new line at any of these, and a comment would then hide what follows it.
fn looks_like_line_break(c: Char) -> Bool {
  c is '\r' | '\u{B}' | '\u{C}' | '\u{85}' | '\u{2028}' | '\u{2029}'
}

fn code_point(c: Char) -> Text { "U+{Int(c).hex(4).upper_ascii()}" }

const byte_order_mark = "\u{FEFF}"

pub fn is_blank(contents: [u8]) -> Bool {
  bytes = contents.strip_prefix(byte_order_mark) else contents
  bytes.all(byte => byte is ' ' | '\t' | '\r' | '\n')
}

fn decode(file: Frozen<File>, contents: [u8]) -> Str {
  from contents

  bytes = contents.strip_prefix(byte_order_mark) else contents
  if bytes.utf8() is some(text) { return text }

  at = bytes.find_invalid_utf8() else panic("the bytes aren't UTF-8")
  lines = bytes[..at].split('\n').list()
  column = lines[lines.size - 1].utf8_lossy().char_count() + 1
  fail Mistake {
    place: Place { file, line: lines.size, column },
    message: "the file has to be saved as UTF-8",
  }
}

// Returns the line without its comment. `start` is the line's place.
fn without_comment(line: Str, start: Place) -> Str {
  from line

  (code, some(comment)) = line.cut('#') else return line

  // Otherwise a name such as `Ward#1` would silently take the rest of its line with it.
  is_whole_line = code.bytes.all(byte => byte is ' ' | '\t')
  stands_alone = code.bytes.last() is some(' ' | '\t') and comment.get(0) is none | some(' ' | '\t')
  if is_whole_line or stands_alone { return code }
  fail Mistake {
    place: Place { ..start, column: code.char_count() + 1 },
    message: "a `#` can't be part of a name. To begin a comment after other text, put a space on "
      + "each side of it",
  }
}

// A token is a word or one character of punctuation, and the last is empty.
fn tokens_of(file: Frozen<File>, text: Str) -> List<Word> {
  var tokens = List<Word>(), end = Place { file, line: 1, column: 1 }
  for index, line in text.lines() {
    chars = line.char_list()
    if chars.find_where(looks_like_line_break) is some(at) {
      shown = if chars[at] == '\r' { "CR alone" } else { code_point(chars[at]) }
      fail Mistake {
        place: Place { file, line: index + 1, column: at + 1 },
        message: "lines have to end with LF or CR LF, and not with {shown}",
      }
    }

    code = without_comment(line, Place { file, line: index + 1, column: 1 })
    var input = scan.new(code), column = 1
    while input.peek() is some(c) {
      place = Place { file, line: index + 1, column }
      start = input.offset()
      if input.eat_chars_while(is_word_char).is_empty() { _ = input.next() }
      token = input.text_since(start)
      column += token.char_count()
      if c is ' ' | '\t' { continue }
      if not is_word_char(c) and c is not ',' | ':' | '=' | '[' | ']' | '*' {
        shown = if c is '!'..='~' { "`{c}`" } else { code_point(c) }
        fail Mistake { place, message: "unexpected character {shown}" }
      }

      tokens.push(Word { text: token, place })
      end = Place { ..place, column }
    }
  }

  tokens.push(Word { text: "", place: end })
  tokens
}

type Parser { tokens: List<Word>, at: Size = 0 }

fn Parser.peek(self) -> Word { @tokens[@at] }

fn Parser.unexpected(self, wanted: Str) -> Mistake {
  token = @peek()
  found = if token.text.is_empty() {
    "the end of the file"
  } else if keywords.has(token.text) {
    "the keyword `{token.text}`"
  } else {
    "`{token.text}`"
  }

  token.mistake("expected {wanted}, but found {found}")
}

fn Parser.eat(edit self, text: Str) -> Bool {
  if @peek().text != text { return false }
  @at += 1
  true
}

fn Parser.skip(edit self, text: Str) {
  if not @eat(text) { fail @unexpected("`{text}`") }
}

fn Parser.word(edit self, wanted: Str) -> Word {
  token = @peek()
  if not token.text.chars.any(is_word_char) or keywords.has(token.text) { fail @unexpected(wanted) }

  @at += 1
  token
}

fn Parser.words(edit self, wanted: Str) -> List<Word> {
  var words: List<Word> = [@word(wanted)]
  while @eat(",") { words.push(@word(wanted)) }
  words
}

fn Parser.dimension(edit self) -> Word { @word("`area`, `age` or a category") }

fn Parser.choice(edit self) -> Choice {
  first = @peek()
  if @eat("all") { return [first] }

  var words: List<Word> = [@word("a value")]
  while @eat("or") { words.push(@word("a value")) }
  words
}

fn Parser.item(edit self) -> Item {
  place = @peek().place
  if @eat("each") { return :each(place) }
  if @eat("total") { return :total(place) }

  choice = @choice()
  if choice is [range] and @eat("step") { return :steps(range, @word("a number of years")) }
  :choice(choice)
}

fn Parser.items(edit self) -> List<Item> {
  var items: List<Item> = [@item()]
  while @eat(",") { items.push(@item()) }
  items
}

fn Parser.condition(edit self) -> Condition {
  dimension = @dimension()
  @skip(":")
  Condition { dimension, choice: @choice() }
}

fn Parser.layout(edit self) -> Layout {
  var layout = Layout { name: @word("a name"), conditions: [], breakdowns: [] }
  loop {
    if @eat("where") {
      layout.conditions.push(@condition())
    } else if @eat("by") {
      dimension = @dimension()
      items: List<Item> = if @eat(":") { @items() } else { [:each(dimension.place)] }
      layout.breakdowns.push(Breakdown { dimension, items })
    } else {
      return layout
    }
  }
}

fn Parser.impossible(edit self) -> Layout {
  name = @word("a name")
  var conditions = List<Condition>()
  while @eat("where") { conditions.push(@condition()) }
  if @peek().text == "by" { fail @peek().mistake("an `impossible` can't have a `by`") }
  if conditions.is_empty() {
    fail name.mistake("`{name.text}` needs a `where`, to say who is impossible")
  }

  Layout { name, conditions, breakdowns: [] }
}

fn Parser.label(edit self) -> Choice? {
  first = @peek()
  if @eat("*") { return none }
  if @eat("total") { return [first] }
  @choice()
}

fn Parser.selection(edit self, place: Place) -> Selection {
  table_name = @word("a table's name")
  var labels = List<Choice?>()
  if @eat("[") {
    labels.push(@label())
    while @eat(",") { labels.push(@label()) }
    @skip("]")
  }

  Selection { place, table_name, labels }
}

fn Parser.definition(edit self, is_list: Bool) -> Definition {
  dimension = @dimension()
  name = @word("a name")
  @skip("=")
  meaning: Meaning = if is_list { :listed(@items()) } else { :joined(@choice()) }
  Definition { dimension, name, meaning }
}

// Adds the statements of one file.
pub fn Statements.add_file(edit self, file_name: Str, contents: [u8]) {
  claim if is_blank(contents) { fails }

  file = Frozen.of(File { name: file_name, number: @file_count })

  // If the file was emptied by accident, the others would be checked without its tables.
  if is_blank(contents) {
    fail Mistake {
      place: Place { file, line: 1, column: 1 },
      message: "the file is empty. If it's meant to be, a # comment will get it accepted",
    }
  }

  @file_count += 1
  var parser = Parser { tokens: tokens_of(file, decode(file, contents)) }
  while not parser.peek().text.is_empty() {
    place = parser.peek().place
    if parser.eat("areas") {
      @areas.append(parser.words("an area's name"))
    } else if parser.eat("category") {
      name = parser.word("a name")
      parser.skip(":")
      @categories.push(Category { name, values: parser.words("a value") })
    } else if parser.eat("define") {
      @definitions.push(parser.definition(is_list: false))
    } else if parser.eat("list") {
      @definitions.push(parser.definition(is_list: true))
    } else if parser.eat("table") {
      @tables.push(parser.layout())
    } else if parser.eat("protect") {
      @protections.push(parser.layout())
    } else if parser.eat("impossible") {
      @impossibles.push(parser.impossible())
    } else if parser.eat("withhold") {
      @withholdings.push(parser.selection(place))
    } else if parser.eat("keep") {
      @keeps.push(parser.selection(place))
    } else {
      fail parser.unexpected(
        "areas, category, define, list, table, protect, impossible, withhold or keep"
      )
    }
  }
}
