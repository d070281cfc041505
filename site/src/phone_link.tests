// Only what's dialed counts, and not the punctuation, a "(0)", or the digits of a label or a
// remark.
test "a link dials up to 12 digits, or 15 after a plus sign, however they're written" {
  (typed_start, dialed_start, most) =
    each(("44", "44", 12), ("+44", "+44", 15), ("+44 (0)", "+44", 15))
  (label, remark) = each(("", ""), ("Line 2: ", ""), ("", ", 9-5"), ("+1 guest: ", ""))
  gap = each("", " ", "-", ".")
  for count in 3..=20 {
    typed = "{label}{typed_start}{"{gap}5".repeat(count - 2)}{remark}"
    dialed: Text? = if count <= most { "tel:{dialed_start}{"5".repeat(count - 2)}" } else { none }
    expect dialing(typed).map(href => "{href}") == dialed
  }
}
