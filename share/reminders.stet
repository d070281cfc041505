// What a customer was last told about their quote.
import json { Json }
import time { Date }

pub table Purpose | done: Str {
  chase           | "Chased"
  warn            | "Warned"
}

pub Purpose is Json

pub data Reminder { purpose: Purpose, day: Date }

pub Reminder is Json

const days_between_chases = 3

// Whether there's no need to call them about this again yet. One warning is enough.
pub fn Reminder.covers(self, purpose: Purpose, today: Date) -> Bool {
  @purpose == purpose and (purpose is :warn or time.days_between(@day, today) < days_between_chases)
}
