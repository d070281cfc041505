// The choices that the owner makes for the whole company.
import json { Json }

pub type ThinPercent = Int where 1 <= it <= 100, "Enter a percentage from 1 to 100."
pub type DangerPercent = Int where 100 <= it <= 500, "Enter a percentage from 100 to 500."

pub type Currency = Text
  where it.size == 3 and it.bytes.all(letter => letter is 'A'..='Z'),
    "Enter three capitals, such as USD or EUR."

pub data Settings {
  // A week is thin while less than this share of its crew days is booked.
  thin_below: ThinPercent = 70,
  // A week is dangerously overpromised if its possible load is more than this share.
  danger_above: DangerPercent = 125,
  time_zone: Text = "UTC",
  currency: Currency = "USD",
}

pub Settings is Json
