// Compares names, ignoring upper and lower case and how Unicode spells them.
//
// Unicode's case folding isn't enough, because Turkish pairs I with ı and İ with i. So `KIR` is the
// same name as both `Kir` and `Kır`, though those two differ from each other.
import unicode

// Names that are the same have the same key. So do names that differ only in the dots on their i's.
pub fn key(name: Str) -> Text {
  unicode.nfkd(unicode.fold_full(unicode.nfkd(name))).replace("ı", "i").replace("i\u{307}", "i")
}

// Outside Turkish, the lower case of İ is an i with a second dot, so that counts as İ.
fn letters_i(name: Str) -> List<Char> {
  letters = unicode.nfkd(name).replace("I\u{307}", "İ").replace("i\u{307}", "İ").char_list()
  letters.filter(letter => letter is 'I' | 'İ' | 'i' | 'ı')
}

fn is_same_i(a: Char, b: Char) -> Bool {
  a == b or (min(a, b), max(a, b)) is ('I', 'i') | ('I', 'ı') | ('i', 'İ')
}

pub fn is_same(a: Str, b: Str) -> Bool {
  claim if result { key(a) == key(b) }

  if key(a) != key(b) { return false }
  (left, right) = (letters_i(a), letters_i(b))
  left.size == right.size and every at, letter in left { is_same_i(letter, right[at]) }
}
