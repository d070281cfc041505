// A user's own account.
import widgets/toasts
import ../../src/account { Me }
import ./layout { Field, Shell }

view AccountScreen() at "/account" in Shell {
  live me = await Server.account.me()

  <title>"Your account"</title>
  <h1>"Your account"</h1>
  <div class="columns">
    <NameCard me={@me}/>
    <PasswordForm/>
  </div>
}

view NameCard(me: Me) {
  <div class="card stack">
    <h2>"Your name"</h2>
    <p>{me.name}</p>
    <small class="muted">
      if me.is_owner {
        <a href="/people">"Change it on the People screen"</a>
      } else {
        "Only an owner can change it."
      }
    </small>
  </div>
}

view PasswordForm() {
  <form
    class="card"
    on.submit={
      await Server.account.change_password(form)
      form.reset()
      toasts.show("Your password has been changed.", kind: :success)
    }
  >
    <Field
      label="Current password"
      name="old_password"
      type="password"
      required
      autocomplete="current-password"
    />
    <Field
      label="New password"
      name="new_password"
      type="password"
      required
      autocomplete="new-password"
    />
    <button>"Change password"</button>
  </form>
}
