// The things that a quote's history records.
import json { Json }
import ./reminders { Purpose }
import ./terms { Status, Terms }

pub type Happening =
  | recorded(Terms)
  | revised(Terms)
  | details_edited
  | answered(Status)
  | called(Purpose)
  | noted
  | handed_to(name: Text)

pub Happening is Json
