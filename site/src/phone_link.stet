// A customer's phone number, as a link that dials it.

// Anything longer is probably two numbers.
const most_digits = 12
const most_digits_after_plus = 15

// If it isn't clear what to dial, the children are drawn with no link.
pub view PhoneLink(phone: Str, children: view()) {
  if dialing(phone) is some(href) {
    <a href={href}>children()</a>
  } else {
    <span>children()</span>
  }
}

// People type a label before the number or a remark after it, as in "Cell: 555 0100, after 5".
fn dialing(phone: Str) -> Href? {
  separated = phone.replace(": ", ",")
  parts = separated.split(',').list()
  href = try Href.tel(try parts.max_by(digit_count))
  dialed = "{href}"
  most = if dialed.has('+') { most_digits_after_plus } else { most_digits }
  if digit_count(dialed) <= most { href } else { none }
}

fn digit_count(text: Str) -> Int { text.bytes.count(byte => byte.is_digit()) }
