// A customer's phone number, as a link that dials it.

// Anything longer is probably two numbers.
const most_digits = 12
const most_digits_after_plus = 15

// If it isn't clear what to dial, the children are drawn with no link.
pub view PhoneLink(phone: Str, children: view()) {
  if dialing(phone) is some(href) {
    <a href={href}>children()</a>
  } else {
    <span>children()</span>
  }
}

// People type a label before the number or a remark after it, as in "Cell: 555 0100, after 5".
fn dialing(phone: Str) -> Href? {
  href = try Href.tel(without_label(phone.cut(',').0))
  dialed = "{href}"
  most = if dialed.has('+') { most_digits_after_plus } else { most_digits }
  if digit_count(dialed) <= most { href } else { none }
}

// An extension or a time doesn't make a label of the number before it, as in "555 0100 ext: 12".
fn without_label(text: Str) -> Str {
  (label, some(rest)) = text.cut_last(':') else return text
  is_time = label.bytes.last()?.is_digit() == true and rest.bytes.first()?.is_digit() == true
  if is_time or digit_count(label) >= digit_count(rest) { text } else { rest }
}

fn digit_count(text: Str) -> Int { text.bytes.count(byte => byte.is_digit()) }
