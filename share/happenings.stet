// The things that a quote's history records.
import json { Json }
import ./terms { Status, Terms }

pub type Happening =
  | recorded(Terms)
  | revised(Terms)
  | details_edited
  | answered(Status)
  | handed_to(name: Text)

pub Happening is Json
