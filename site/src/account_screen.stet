// A user's own account.
import editing { Draft }
import widgets/toasts
import ../../src/account
import ../../src/news_mail
import ./layout { Field, Shell }

view AccountScreen() at "/account" in Shell {
  live name = await Server.account.my_name()
  live is_mail_on = await Server.news_mail.is_on()
  var draft = Draft.of(@name)

  <title>"Your account"</title>
  <h1>"Your account"</h1>
  <form
    class="card short-form"
    edits={edit @draft}
    key={1}
    on.submit={
      await Server.account.rename(form)
      toasts.show("Your name has been changed.", kind: :success)
    }
  >
    <Field label="The name on your posts" value={edit @draft} required autocomplete="name"/>
    <button>"Change name"</button>
  </form>
  <MailSwitch is_saved_on={@is_mail_on}/>
  <PasswordForm/>
}

view MailSwitch(is_saved_on: Bool) {
  live is_on = Server.news_mail.set_on.pending.last()?.args.is_on else is_saved_on

  <div class="card short-form">
    <label>
      <input
        type="checkbox"
        role="switch"
        checked={@is_on}
        on.change={Server.news_mail.set_on(checked)}
      />
      "Email me when threads that I follow have news"
    </label>
    <small class="muted">"At most once a day, about what you haven't read after an hour."</small>
  </div>
}

view PasswordForm() {
  var is_changed = false

  <form
    class="card short-form"
    on.submit={
      @is_changed = false
      await Server.account.change_password(form)
      form.reset()
      @is_changed = true
    }
  >
    <Field
      label="Current password"
      name="old_password"
      type="password"
      required
      autocomplete="current-password"
    />
    <Field
      label="New password"
      name="new_password"
      type="password"
      required
      autocomplete="new-password"
    />
    <button class="primary">"Change password"</button>
    <p role="status">
      if @is_changed { "Your password has been changed." }
    </p>
  </form>
}
