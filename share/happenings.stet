// The things that a quote's history records.
import json { Json }
import ./deals { Deal }
import ./reminders { Purpose }
import ./terms { Status, Terms }

pub type Happening =
  | recorded(Terms)
  | revised(Terms)  // Only older lines have this, in place of `edited`.
  | details_edited
  | answered(Status)
  | called(Purpose)
  | noted
  | handed_to(name: Text)
  | edited(was: Deal, now: Deal)

pub Happening is Json
