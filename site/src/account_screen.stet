// A user's own account.
import editing { Draft }
import widgets/toasts
import ../../src/account { Me }
import ./forms { Field }
import ./layout { Shell }

view AccountScreen() at "/account" in Shell {
  live me = await Server.account.me()
  var is_changed = false

  <title>"Your account"</title>
  <main class="flow narrow">
    <h1>"Your account"</h1>
    if @me.may_rename {
      <NameForm me={@me}/>
    } else {
      <div class="card stack given-name">
        <p>"Your name is " <strong>{@me.name}</strong> "."</p>
        <p class="muted">"It's shown beside your readings. To change it, ask a chief surveyor."</p>
      </div>
    }
    <form
      class="card"
      on.submit={
        @is_changed = false
        await Server.account.change_password(form)
        form.reset()
        @is_changed = true
      }
    >
      <Field
        label="Current password"
        name="old_password"
        type="password"
        required
        autocomplete="current-password"
      />
      <Field
        label="New password"
        name="new_password"
        type="password"
        required
        autocomplete="new-password"
      />
      <button class="primary">"Change password"</button>
      <p role="status">
        if @is_changed { "Your password has been changed." }
      </p>
    </form>
  </main>
}

view NameForm(me: Me) {
  var draft = Draft.of(me.name)

  <form
    class="card"
    edits={edit @draft}
    key="name"
    on.submit={
      await Server.account.rename(form)
      toasts.show("Your name has been saved.", kind: :success)
    }
  >
    <Field label="Name" hint="It's shown beside your readings." value={edit @draft} required/>
    <button>"Save name"</button>
  </form>
}
