// A quote's history.
import widgets/relative_time { RelativeTime }
import ../../share/happenings { Happening }
import ../../share/terms { Terms }
import ../../src/history { HistoryLine }
import ./words

pub view NoteForm(quote_id: Str) {
  <form
    class="row"
    on.submit={
      await Server.history.add_note(quote_id, form)
      form.reset()
    }
  >
    <div>
      <input
        name="note"
        aria-label="New note"
        placeholder="Left a message, sent color charts…"
        autocomplete="off"
      />
    </div>
    <button>"Add note"</button>
  </form>
}

pub view HistoryList(lines: [HistoryLine]) {
  <ol class="list history">
    for i, line in lines key lines.size - i {
      <li>
        <div>
          <p>{describe(line.what)}</p>
          if not line.note.is_blank() { <p class="note">{line.note}</p> }
          <small>"{line.author} · " <RelativeTime at={line.at} is_past={true}/></small>
        </div>
      </li>
    }
  </ol>
}

fn describe(what: Happening) -> Text {
  match what {
    :recorded(terms) => "Quoted {offer(terms)}"
    :revised(terms) => "Edited. It's now {offer(terms)}"
    :called(purpose) => purpose.done
    :noted => "Note"
    :details_edited => "Edited the private details"
    :handed_to(name) => "Handed to {name}"
    :answered(:accepted) => "They said yes"
    :answered(:declined) => "They said no"
    :answered(:canceled) => "Canceled"
    :answered(:unanswered) => "Reopened"
  }
}

fn offer(terms: Terms) -> Text {
  "{words.days(terms.days)} in the week of {words.day(terms.week)}, good through {words.day(terms.deadline())}"
}
