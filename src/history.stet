// Who did what to each quote, and when.
import calls
import server/backend { Tx, User }
import server/private_rows { Private }
import ../share/details { Note }
import ../share/happenings { Happening }
import ./access
import ./account
import ./state { Event, State }

pub data HistoryLine { at: Moment, author: Text, what: Happening, note: Text }

// The newest comes first. It's empty if the quote isn't the user's to work on.
export query of_quote(user: User, db: State, id: Text) -> List<HistoryLine> {
  claim succeeds and if access.is_hidden_from(user, db, id) { result.is_empty() }

  access.history_of(db, user, id).map(event => HistoryLine {
    at: event.at,
    author: account.name_of(db, event.author_id),
    what: event.what,
    note: event.note,
  })
}

export mutation add_note(user: User, edit db: State, edit tx: Tx, id: Text, note: Note) {
  _ = access.quote_to_change(db, user, id)
  if note.is_blank() { fail calls.invalid("Write a note first.", field: "note") }
  add(edit db, edit tx, id, :noted, note)
}

pub fn add(edit db: State, edit tx: Tx, quote_id: Str, what: Happening, note: Note = "") {
  event = Event { at: tx.now, author_id: tx.user_id, what, note }
  db.history.insert((quote_id, tx.new_id()), Private(quote_id, event))
}
