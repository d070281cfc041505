// The part of a quote that's only for its estimator and the owners.
import email { Email }
import json { Json }

pub type Phone = Text where it.char_count() <= 40, "Keep the number to 40 characters."
pub type Money = Decimal(2)
pub type Price = Money where it.units >= 0, "A price can't be negative."
pub type Note = Text where it.char_count() <= 2_000, "Keep this to 2,000 characters."

pub data Details { phone: Phone = "", email: Email? = none, price: Price? = none, notes: Note = "" }

pub Details is Json
