// Only what's dialed counts, and not the punctuation, a "(0)", or the digits of a label or a
// remark.
test "a link dials up to 12 digits, or 15 after a plus sign, however they're written" {
  (typed_start, dialed_start, most) =
    each(("44", "44", 12), ("+44", "+44", 15), ("+44 (0)", "+44", 15))
  (label, remark) = each(("", ""), ("Line 2: ", ""), ("", ", 9-5"), ("+1 guest: ", ""))
  gap = each("", " ", "-", ".")
  for count in 3..=20 {
    typed = "{label}{typed_start}{"{gap}5".repeat(count - 2)}{remark}"
    dialed: Text? = if count <= most { "tel:{dialed_start}{"5".repeat(count - 2)}" } else { none }
    expect dialing(typed).map(href => "{href}") == dialed
  }
}

type DigitCount = Int where 1 <= it <= 13
type Piece = digits(DigitCount) | word | space | dash | plus | colon | comma

fn written(pieces: [Piece], digit: Str) -> Text {
  pieces
    .map(piece => match piece {
      :digits(count) => digit.repeat(count)
      :word => "fax"
      :space => " "
      :dash => "-"
      :plus => "+"
      :colon => ": "
      :comma => ","
    })
    .join("")
}

fn link_for(phone: Str) -> Text? { dialing(phone).map(href => "{href}") }

test "no remark changes whether a phone is a link, or what it dials" (
  start: List<Piece>,
  remark: List<Piece>,
) {
  first = each(written(start, "5"), "555 0100", "Line 2: 555 0100", "ask Ann")
  expect link_for("{first},{written(remark, "9")}") == link_for(first)
}

test "a link never dials a label" (label: List<Piece>) {
  typed = written(label.filter(piece => piece is not :comma), "9")
  link = link_for("{typed}: 555 0100")
  expect link == "tel:5550100" or (link is none and digit_count(typed) >= 7)
}

test "a label ends at a colon, unless that's in a time" {
  expect link_for(each("Cell:555 0100", "Ann: cell: 555 0100", "After 5:30: 555 0100"))
    == "tel:5550100"
  expect link_for(each("after 5:30 555 0100", "555 0100: 9-5", "Cell:", ":", "")) is none
}
