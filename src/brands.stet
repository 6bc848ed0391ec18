// When two spellings are the same brand. README.md gives the rule and its limits.
import text_search
import unicode

// Two brands are the same if their keys are. A key is only for comparing, and is never saved.
// Starting from the name key means that names with the same name key always match.
pub fn key(brand: Str) -> Text { simplified(unicode.name_key(brand)) }

// A name's plain letters and digits, or the whole name if it has none.
fn simplified(name: Str) -> Text {
  // NFKD takes accents off, and makes wide or raised letters plain. Symbols have to go before it,
  // or it would spell ™ as TM.
  plain = unicode.fold_full(unicode.nfkd(spelling(name)))

  // This deals with letters such as ø, whose stroke is no separate character.
  letters = text_search.fold(spelling(plain))
  if letters.chars.any(c => is_letter_or_digit(c)) { letters } else { name }
}

// Leaves out accents, spaces, punctuation, symbols and whatever is invisible.
fn spelling(text: Str) -> Text {
  var kept = ""
  for c in text.chars {
    if (is_letter_or_digit(c) or is_part_of_letter(c)) and not unicode.is_default_ignorable(c) {
      kept.push_char(c)
    }
  }

  kept
}

fn is_letter_or_digit(c: Char) -> Bool {
  match unicode.category(c) {
    :uppercase_letter | :lowercase_letter | :titlecase_letter | :other_letter => true
    :decimal_number | :letter_number | :other_number => true
    // Unicode counts some apostrophes and lone accents as letters, such as ʼ and ˆ.
    :modifier_letter => c is not '\u{2b9}'..='\u{2df}' | '\u{2ec}' | '\u{2ee}'
    else => false
  }
}

// Whether this is a mark that spells another sound, such as a Hindi or Thai vowel sign, or the one
// that turns カ (ka) into ガ (ga). Any other mark is an accent.
fn is_part_of_letter(c: Char) -> Bool {
  if c is '\u{3099}' | '\u{309a}' { return true }
  unicode.category(c) is :nonspacing_mark | :spacing_mark
    and unicode.script(c) is not :inherited | :common | :cyrillic
}
