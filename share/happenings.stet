// The things that a quote's history records.
import json { Json }
import ./terms { Status, Terms }

pub type Happening = recorded(Terms) | answered(Status)

pub Happening is Json
