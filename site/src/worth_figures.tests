import locale
import messages
import messages { Decimals, NumberStyle }
import ../../share/details { Price }

// Each browser has its own idea of how many decimals a currency has. This one's is always wrong.
data Contrary {}

Contrary is Intl {
  forward format, format_parts, translate, format_moment, utc_offset_seconds, format_relative_time
  forward format_list, zone_name, first_weekday, decimal_mark, date_order, ranks, language_tag
  forward language_prefix

  fn format_number(
    self,
    digits: Str,
    style: NumberStyle,
    fewest: Decimals?,
    most: Decimals?,
  ) -> Text {
    Intl.format_number(digits, style, fewest else 7, most else 7)
  }
}

test "worth is written just as a price of that amount is, in every currency" (price: Price) {
  letters = "ABCDEFGHIJKLMNOPQRSTUVWXYZ".chars.map(letter => "{letter}")
  codes = letters.flat_map(a => letters.flat_map(b => letters.map(c => "{a}{b}{c}")))
  with Intl = messages.English {} {
    with Intl = Contrary {} {
      for code in codes {
        expect amount(price.units, code) == locale.money(price, code)
      }
    }
  }
}
