// A field for an email address. A browser would refuse a malformed one in its own language, and not
// the page's, so this refuses it first.
import messages
import ./field { Field }

pub view EmailField(label: Str, ...Field) {
  var typed = ""

  <Field
    label={label}
    name="email"
    type="email"
    required
    on.input={@typed = value}
    form-problem={
      if not @typed.is_blank() and not is_well_formed(@typed.trim()) { say(:malformed) }
    }
    ...
  />
}

const in_mailbox =
  ascii_set_where(c => c is 'a'..='z' | 'A'..='Z' | '0'..='9' or ".!#$%&'*+/=?^_`\{|}~-".has(c))

// This is HTML's rule. A browser converts a domain that isn't ASCII before it tests that.
fn is_well_formed(address: Str) -> Bool {
  (mailbox, some(domain)) = address.cut('@') else return false
  not mailbox.is_empty()
    and mailbox.bytes.all(c => in_mailbox.has(c))
    and domain.split('.').list().all(is_label)
}

fn is_label(part: Str) -> Bool {
  1 <= part.char_count() <= 63
    and not (part.starts_with("-") or part.ends_with("-"))
    and part.bytes.all(c => c is 'a'..='z' | 'A'..='Z' | '0'..='9' | '-' | 128..=255)
}

table Say   | text: Literal? {
  malformed | `That isn't a valid email address.`
}

Say is translated
