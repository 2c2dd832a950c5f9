// A user's own account.
import messages
import ../../src/account
import ./field { Field }
import ./layout { Shell }

view AccountScreen() at "/account" in Shell {
  live me = await Server.account.me()
  var is_changed = false

  <title>{say(:title)}</title>
  <header>
    <h1>{@me.name}</h1>
    <button on.click={Server.sign_out("/")}>{say(:sign_out)}</button>
  </header>
  <form
    class="card"
    style.max-width="28rem"
    on.submit={
      @is_changed = false
      await Server.account.change_password(form)
      form.reset()
      @is_changed = true
    }
  >
    <Field
      label={say(:old_password)}
      name="old_password"
      type="password"
      required
      autocomplete="current-password"
    />
    <Field
      label={say(:new_password)}
      name="new_password"
      type="password"
      required
      autocomplete="new-password"
    />
    <button class="primary">{say(:change)}</button>
    <p role="status">
      if @is_changed { {say(:changed)} }
    </p>
  </form>
}

table Say      | text: Literal? {
  title        | `Your account`
  sign_out     | `Sign out`
  old_password | `Current password`
  new_password | `New password`
  change       | `Change password`
  changed      | `Your password has been changed.`
}

Say is translated
