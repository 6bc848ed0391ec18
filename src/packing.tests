// Tries many spellings of an excluded brand, at the pick and at packing. What should match comes
// from how each spelling was made, and never from the code that compares them.
import unicode
import ./goods { Product }
import ./pricing { Offer }
import ./samples { bottle }

// Whether excluding one spelling keeps out a substitute that's listed under the other. The pick and
// packing have to agree.
fn is_kept_out(excluded: Str, brand: Str) -> Bool {
  line = Line(1, bottle(1, 1000, 200), 1, :allow)
  offers = [Offer { bag: 1, product: Product { ..bottle(2, 1000, 180), brand }, quantity: 1 }]
  picked = PickedLine { line, picks: pricing.price(line, Exclusions {}, offers), answer: :approved }
  exclusions = Exclusions { brands: [excluded] }
  _ = pricing.price(line, exclusions, offers) catch reason {
    expect reason == :excluded
    expect pack([picked], exclusions) fails Hold { line: 1, reason: :excluded }
    return true
  }

  expect pack([picked], exclusions) == [1]
  false
}

// Each letter or digit, with the ways to write it.
table Letter | forms: Str {
  e          | "e E é É e\u{301} ệ Ｅ 𝐄"
  i          | "i I ï İ ı"
  o          | "o O ö Ø ø º"
  l          | "l L Ł ł"
  sharp_s    | "ss SS ß ẞ"
  two        | "2 ２ ²"
  seven      | "7 7\u{fe0f}\u{20e3}"
  sigma      | "σ ς Σ"
  alpha      | "α Α ά ἄ"
  ye         | "е Е ё Ё"
  ka         | "カ ｶ"
  ga         | "ガ カ\u{3099} ｶﾞ"
  ma         | "म"
  mu         | "मू"
  bright     | "明"
}

// What can stand between letters, with a bar after each.
const filler_forms: Str = "|| |  |\t|\u{a0}|\u{200b}|\u{ad}|-|–|. |'|’|ʼ|´|&|+|®|™|・|❤\u{fe0f}|"

// Chooses one of a letter's forms, and what goes on each side of it.
data Style { before: u8, form: u8, after: u8 }

fn write(letter: Letter, style: Style) -> Text {
  forms = letter.forms.split(' ').list()
  fillers = filler_forms.split('|').list()
  form = forms[Int(style.form) % forms.size]
  "{fillers[Int(style.before) % fillers.size]}{form}{fillers[Int(style.after) % fillers.size]}"
}

data Spelled { letter: Letter, by_customer: Style, by_shop: Style }

// Two of these together still fit in a name's 100 characters.
type Brand = List<Spelled> where 1 <= it.size <= 7

fn as_typed(brand: [Spelled]) -> Text {
  brand.map(each => write(each.letter, each.by_customer)).join("")
}

fn as_listed(brand: [Spelled]) -> Text {
  brand.map(each => write(each.letter, each.by_shop)).join("")
}

fn letters(brand: [Spelled]) -> List<Letter> { brand.map(each => each.letter) }

test "an excluded brand is kept out, however each side spells it" (brand: Brand) {
  expect is_kept_out(as_typed(brand), as_listed(brand))
}

test "a brand with more letters, other letters or another order is let in" (
  brand: Brand,
  other: Brand,
) {
  for listed in [brand + other, other + brand, other[..].reversed(), brand[..].reversed()] {
    expect is_kept_out(as_typed(brand), as_listed(listed)) == (letters(brand) == letters(listed))
    expect is_kept_out(as_typed(listed), as_listed(brand)) == (letters(brand) == letters(listed))
  }
}

test "each form of a letter matches that letter, and no other" {
  for letter in Letter.all {
    for other in Letter.all {
      for typed in letter.forms.split(' ') {
        for listed in other.forms.split(' ') {
          expect is_kept_out(typed, listed) == (letter == other)
        }
      }
    }
  }
}

// Unicode's later planes have only ideographs, invisible marks and private characters.
fn characters(is_wanted: fn(Char) -> Bool) -> List<Char> {
  var found = List<Char>()
  for code in 0..0x20000 {
    if Char.of(u32(code)) is some(c) and is_wanted(c) { found.push(c) }
  }

  found
}

test "no space, punctuation mark or symbol in Unicode lets an excluded brand in" {
  all = characters(c => c.is_space() or unicode.is_punctuation_or_symbol(c))
  expect all.filter(c => not is_kept_out("ab", "{c}a{c}b{c}")) == []
}

test "no case or accent of a Latin, Greek or Cyrillic letter lets an excluded brand in" {
  all = characters(c => unicode.is_letter(c) and unicode.script(c) is :latin | :greek | :cyrillic)
  expect all.filter(c => not is_kept_out("{c}", unicode.upper("{c}"))) == []

  // An iota that's written under a Greek letter is no accent, since its capital is a letter.
  expect all.filter(c => {
    parts = unicode.nfd("{c}").char_list()
    not is_kept_out("{c}", if parts.has('\u{345}') { "{parts[0]}ι" } else { "{parts[0]}" })
  }) == []
}

test "a brand with no letter or digit has to match in all but the spaces around it" {
  all = ["+", "&", "++", "+ +", "™", "®", "'", "’", "ʼ", "❤\u{fe0f}", "⭐\u{fe0f}", " "]
  for typed in all {
    expect not is_kept_out(typed, "a{typed}") and not is_kept_out(typed, "TM")
    for listed in all { expect is_kept_out(typed, " {listed} ") == (typed == listed) }
  }
}
