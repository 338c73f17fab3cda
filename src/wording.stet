// How one language says one entry: its forms for number and address, and the order of its slots.
import error
import json { Json }
import ./grammar { Address, Count, Key, Language, NumberForm }

// Text such as "do you like {thing}?", in which each of the entry's slots appears once.
pub type Template = Text where 1 <= it.size <= 500

// A form as an editor writes it. Without `number` or `address`, it serves for any.
pub data WrittenForm is Json {
  text: Template,
  number: NumberForm? = none,
  address: Address? = none,
}

pub type Piece = text(Text) | slot(Size)
pub Piece is Json

pub data Form { pieces: List<Piece>, number: NumberForm?, address: Address? }

// No form leaves a slot out, so a message can't lose a part in translation.
pub data Wording { slot_count: Size, forms: List<Form> }
  where forms.all(form => places_each_slot(form.pieces, slot_count))

fn places_each_slot(pieces: [Piece], slot_count: Size) -> Bool {
  pieces.all(piece => piece is not :slot(at) or at < slot_count)
    and every at in 0..slot_count { pieces.count(piece => piece == :slot(at)) == 1 }
}

spec fn is_form_of(form: Form, written: WrittenForm, slot_names: [Key]) -> Bool {
  form.number == written.number
    and form.address == written.address
    and spelled(form.pieces, slot_names) == written.text.bytes
}

spec fn spelled(pieces: [Piece], slot_names: [Key]) -> [u8] {
  pieces.flat_map(piece => match piece {
    :text(text) => text.bytes
    :slot(at) => if at < slot_names.size { ['{'] + slot_names[at].bytes + ['}'] } else { [] }
  })
}

spec fn can_both_serve(one: Form, other: Form) -> Bool {
  any number: NumberForm {
    any address: Address {
      one.serves(number, address) and other.serves(number, address)
    }
  }
}

pub fn parse(written_forms: [WrittenForm], slot_names: [Key]) -> Wording {
  // Each form is the editor's text, for the number and address that they gave it.
  claim if succeeds {
    result.forms.size == written_forms.size and every at in 0..written_forms.size {
      is_form_of(result.forms[at], written_forms[at], slot_names)
    }
  }

  // So there's never a choice between two.
  claim if succeeds {
    every later in 0..result.forms.size {
      every earlier in 0..later {
        not can_both_serve(result.forms[earlier], result.forms[later])
      }
    }
  }

  var forms = List<Form>()
  for written in written_forms {
    pieces = parse_template(written.text, slot_names)
    if not places_each_slot(pieces, slot_names.size) {
      fail bad_template("each form has to use each slot once")
    }

    form = Form { pieces, number: written.number, address: written.address }
    if forms.any(earlier => earlier.overlaps(form)) {
      fail error.bad_request("two forms are for the same number and address", code: "overlap")
    }

    forms.push(form)
  }

  Wording { slot_count: slot_names.size, forms }
}

fn parse_template(template: Str, slot_names: [Key]) -> List<Piece> {
  claim if succeeds { spelled(result, slot_names) == template.bytes }

  if template.is_blank() { fail bad_template("a form can't be blank") }
  var pieces = List<Piece>(), rest = template
  loop {
    invariant spelled(pieces, slot_names) + rest.bytes == template.bytes

    (text, after_brace) = rest.cut('{')
    if text.has('}') { fail bad_template("a brace was never opened") }
    if not text.is_empty() { pieces.push(:text(text)) }
    (name, after_slot) = (after_brace else return pieces).cut('}')
    rest = after_slot else fail bad_template("a brace was never closed")
    at = slot_names.find_where(slot => slot == name) else fail bad_template("there's no such slot")
    pieces.push(:slot(at))
  }
}

fn bad_template(take why: error.Sentence) -> error.Error {
  error.bad_request(why, code: "bad_template")
}

// The inverse of `parse`.
pub fn Wording.written_forms(self, slot_names: [Key]) -> List<WrittenForm> {
  @forms.map(form => {
    texts = form.pieces.map(piece => match piece {
      :text(text) => copy text
      :slot(at) => "\{{slot_names[at]}}"
    })

    WrittenForm { text: texts.join(""), number: form.number, address: form.address }
  })
}

fn Form.overlaps(self, other: Form) -> Bool {
  (@number is none or other.number is none or @number == other.number)
    and (@address is none or other.address is none or @address == other.address)
}

pub fn Form.serves(self, number: NumberForm, address: Address) -> Bool {
  (@number else number) == number and (@address else address) == address
}

pub spec fn Wording.always_serves(self, language: Language) -> Bool {
  every count: Count {
    every years_older: Int {
      any form in @forms {
        form.serves(language.number_form(count), language.address(years_older))
      }
    }
  }
}

// Whether it has a form for every number and address that the language can ask for.
pub fn Wording.is_complete(self, language: Language) -> Bool {
  claim if result { @always_serves(language) }

  @has_number(:other, language) and language.numbers.all(rule => @has_number(rule.form, language))
}

fn Wording.has_number(self, number: NumberForm, language: Language) -> Bool {
  (language.respect is :everybody or @forms.any(form => form.serves(number, :familiar)))
    and (language.respect is :nobody or @forms.any(form => form.serves(number, :respectful)))
}
