// A user's own account.
import editing { Draft }
import widgets/toasts
import ../../src/account
import ./layout { Field }
import ./shell { Shell }

view AccountScreen() at "/account" in Shell {
  live me = await Server.account.me()

  <title>"Your account"</title>
  <hgroup><h1>"Your account"</h1><p>"Your role: {@me.role.name}"</p></hgroup>
  <div class="columns">
    <section><h2>"Name"</h2><NameForm name={@me.name}/></section>
    <section><h2>"Password"</h2><PasswordForm/></section>
  </div>
}

view NameForm(name: account.UserName) {
  var draft = Draft.of(name)

  <form
    edits={edit @draft}
    key={1}
    on.submit={
      await Server.account.rename(form)
      toasts.show("Your name has been saved.", kind: :success)
    }
  >
    <Field label="Your name" value={edit @draft} required autocomplete="name"/>
    <footer><button>"Save name"</button></footer>
  </form>
}

view PasswordForm() {
  <form
    on.submit={
      await Server.account.change_password(form)
      form.reset()
      toasts.show("Your password has been changed.", kind: :success)
    }
  >
    <Field
      label="Current password"
      name="old_password"
      type="password"
      required
      autocomplete="current-password"
    />
    <Field
      label="New password"
      name="new_password"
      type="password"
      required
      autocomplete="new-password"
    />
    <footer><button>"Change password"</button></footer>
  </form>
}
