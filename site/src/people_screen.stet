// The owner's list of accounts. For anyone else the query is refused, and they get the error page.
import avatar { Avatar }
import editing { Draft }
import icons { Icon }
import widgets/dialog
import widgets/menus
import widgets/toasts
import ../../src/people { Person }
import ../../src/roles { Role }
import ./layout { Field, Shell }

view PeopleScreen() at "/people" in Shell {
  live everyone = await Server.people.list()

  <title>"People"</title>
  <h1>"People"</h1>
  <div class="columns">
    <ul class="list wide">
      for person in @everyone { <PersonRow person={person}/> }
    </ul>
    <InvitationForm/>
  </div>
}

view InvitationForm() {
  <form
    class="card"
    on.submit={
      await Server.people.invite(form)
      form.reset()
      toasts.show("Their invitation is on its way.", kind: :success)
    }
  >
    <h2>"Invite someone"</h2>
    <Field label="Their name" name="name" required autocomplete="off"/>
    <Field label="Their email" name="email" type="email" required autocomplete="off"/>
    <label>
      "Their role"
      <select name="role">
        for role in Role.all key role { <option value={role}>{role.label}</option> }
      </select>
    </label>
    <small class="muted">"An owner can demote or disable any other owner, including you."</small>
    <button class="primary">"Invite"</button>
  </form>
}

view PersonRow(person: Person) {
  var is_renaming = false

  <li tabindex="-1">
    <Avatar name={person.name}/>
    <div>{person.name}<small>{person.email}</small></div>
    if person.is_invited { <span class="badge warning">"Invited"</span> }
    if person.is_disabled { <span class="badge danger">"Disabled"</span> }
    <span class="badge">{person.role.label}</span>
    <button class="ghost icon" aria-label="Rename {person.name}" on.click={@is_renaming = true}>
      <Icon name={icons.pencil}/>
    </button>
    if person.may_change { <PersonMenu person={person}/> }
    if @is_renaming {
      <RenameDialog person={person} on.close={@is_renaming = false}/>
    }
  </li>
}

view RenameDialog(person: Person, on.close) {
  var draft = Draft.of(person.name)

  <dialog.AlertDialog aria-label="Rename" on.close={on.close()}>
    <form
      edits={edit @draft}
      key={person.id}
      on.submit={
        await Server.people.rename(person.id, form)
        await on.close()
      }
    >
      <hgroup><h2>"Rename"</h2><p>{person.email}</p></hgroup>
      <Field label="Name" value={edit @draft} required autocomplete="off" autofocus/>
      <footer>
        <button type="button" on.click={on.close()}>"Cancel"</button>
        <button class="primary">"Save name"</button>
      </footer>
    </form>
  </dialog.AlertDialog>
}

view PersonMenu(person: Person) {
  <menus.Menu aria-label="Manage {person.name}" class="ghost icon">
    view label() { <Icon name={icons.ellipsis}/> }
    for role in Role.all.filter(it => it != person.role) key role {
      <menus.MenuItem on.click={tell_of_withdrawn(await Server.people.set_role(person.id, role))}>
        "Make an {role.name}"
      </menus.MenuItem>
    }
    <menus.MenuItem
      on.click={tell_of_withdrawn(
        await Server.people.set_disabled(person.id, not person.is_disabled)
      )}
    >
      if person.is_disabled { "Enable" } else { "Disable" }
    </menus.MenuItem>
    if person.is_invited {
      <menus.MenuItem on.click={await Server.people.withdraw(person.id)}>
        "Withdraw invitation"
      </menus.MenuItem>
    }
  </menus.Menu>
}

fn tell_of_withdrawn(count: Int) {
  if count > 0 {
    toasts.show("{count.with_noun("invitation was", "invitations were")} withdrawn.")
  }
}
