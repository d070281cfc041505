// How the outlook and a week's screen write what work is worth.
import messages
import messages { Intl }
import ../../src/worth { Tally, Worth }

// Writes cents as locale.money writes a price. That takes a Decimal, which a total can outgrow.
pub fn amount(cents: i128, currency: Str) -> Text {
  digits = "{cents / 100}.{Int(cents % 100).zero_pad(2)}"
  places = messages.decimal_places(currency)  // A browser's own count can differ, as for HUF.
  Intl.format_number(digits, :currency(currency), places, places)
}

pub fn leaves_out_colleagues(worth: Worth) -> Bool { worth.booked.hidden + worth.quoted.hidden > 0 }

pub const only_yours =
  "A colleague's prices are private, so the money here counts only your own jobs."

// As in "$2,000.00 booked, $900.00 quoted". It's none if no job has a price.
pub fn week_figures(worth: Worth, currency: Str) -> Text? {
  var found = List<Text>()
  if worth.booked.priced > 0 { found.push("{amount(worth.booked.cents, currency)} booked") }
  if worth.quoted.priced > 0 { found.push("{amount(worth.quoted.cents, currency)} quoted") }
  if found.is_empty() { return none }
  if leaves_out_colleagues(worth) { "Yours: {found.join(", ")}" } else { found.join(", ") }
}

pub fn unpriced_remark(worth: Worth) -> Text? {
  count = worth.booked.unpriced + worth.quoted.unpriced
  if count == 0 { return none }
  if leaves_out_colleagues(worth) {
    "{count.with_noun("job of yours has", "jobs of yours have")} no price."
  } else {
    "{count.with_noun("job has", "jobs have")} no price."
  }
}

// What these add up to. It's none if none of their jobs has a price.
pub fn total(tallies: [Tally], currency: Str) -> Text? {
  if tallies.all(tally => tally.priced == 0) { return none }
  sum = amount(tallies.sum(tally => tally.cents), currency)
  if tallies.any(tally => tally.hidden > 0) { "Yours: {sum}" } else { "Worth {sum}" }
}
