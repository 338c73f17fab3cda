// Each language's rules for number and respectful address.
import json { Json }

// The name by which programs know a language, an entry, a kind or a slot. No child is shown one.
pub type Key = Text where is_key(it), "must be 1 to 40 of a-z, 0-9 and -"

fn is_key(text: Str) -> Bool {
  1 <= text.size <= 40 and text.bytes.all(byte => byte is 'a'..='z' | '0'..='9' | '-')
}

pub type Count = Int where 0 <= it <= 1_000_000
pub type Modulus = Int where 2 <= it <= 1_000_000
pub type Years = Int where 1 <= it <= 100

// These are Unicode's plural categories. A language uses as few as it needs.
pub type NumberForm = zero | one | two | few | many | other
pub type Address = familiar | respectful

// Who is addressed respectfully.
pub type Respect = nobody | everybody | older_by(Years)

// Gives `form` to the counts in a range, or with `modulo`, to those whose remainder is in it.
pub data NumberRule { form: NumberForm, from: Count, to: Count, modulo: Modulus? = none }
  where from <= to

pub type LanguageName = Text where 1 <= it.size <= 200
pub type NumberRules = List<NumberRule> where it.size <= 20

pub data Language is Json {
  name: LanguageName,
  numbers: NumberRules,
  respect: Respect,
  is_fallback: Bool,  // whether a child may have it as their fallback
}

fn NumberRule.covers(self, count: Count) -> Bool {
  tested = if @modulo is some(modulus) { count % modulus } else { count }
  @from <= tested <= @to
}

// The first rule that covers the count decides.
pub spec fn number_for(language: Language, count: Count) -> NumberForm {
  deciding = language.numbers.first_where(rule => match rule.modulo {
    none => rule.from <= count <= rule.to
    some(modulus) => rule.from <= count % modulus <= rule.to
  })

  if deciding is some(rule) { rule.form } else { :other }
}

pub spec fn address_for(language: Language, years_older: Int) -> Address {
  is_owed_respect = language.respect is :everybody
    or (language.respect is :older_by(years) and years_older >= years)
  if is_owed_respect { :respectful } else { :familiar }
}

pub fn Language.number_form(self, count: Count) -> NumberForm {
  claim result == number_for(self, count)

  @numbers.first_where(rule => rule.covers(count))?.form else :other
}

// `years_older` is by how much the one who is addressed is older than the speaker.
pub fn Language.address(self, years_older: Int) -> Address {
  claim result == address_for(self, years_older)

  match @respect {
    :nobody => :familiar
    :everybody => :respectful
    :older_by(years) => if years_older >= years { :respectful } else { :familiar }
  }
}
