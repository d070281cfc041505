// A customer's phone number, as a link that dials it.

// If it isn't clear what to dial, the children are drawn with no link.
pub view PhoneLink(phone: Str, children: view()) {
  if dialing(phone) is some(href) {
    <a href={href}>children()</a>
  } else {
    <span>children()</span>
  }
}

// People type a label before the number or a remark after it, as in "Cell: 555 0100, after 5".
fn dialing(phone: Str) -> Href? {
  separated = phone.replace(": ", ",")
  parts = separated.split(',').list()
  Href.tel(try parts.max_by(part => part.bytes.count(byte => byte.is_digit())))
}
