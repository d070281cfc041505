import messages
import ../../share/terms

with Intl = messages.English {}

test "lines that were saved without old values read as they always have" {
  expect describe(:revised(terms.spread("Hall", [7], expires: 12)))
    == "Edited. It's now 7 days in the week of Mar 15, good through Mar 12"
  expect describe(:details_edited) == "Edited the private details"
}
