// A user's own account.
import ../../src/account
import ./layout { Field, Heading, Layout }
import ./software_choice { OwnSoftwareForm }

view AccountScreen() at "/account" in Layout {
  live name = await Server.account.my_name()
  live me = await Server.account.me()

  <header>
    <hgroup><Heading text="Your account"/><p>"You're signed in as {@name}."</p></hgroup>
    if @me?.is_moderator == true { <a class="button" href="/people">"Manage people"</a> }
    <button on.click={Server.sign_out("/")}>"Sign out"</button>
  </header>
  <section>
    <h2>"Your screen reader"</h2>
    <p>
      "This decides which reports count for you. Changing it leaves your own reports as they are."
    </p>
    <OwnSoftwareForm saved={@me?.software}/>
  </section>
  <section>
    <h2>"Your password"</h2>
    <PasswordForm/>
  </section>
}

view PasswordForm() {
  var is_changed = false

  <form
    class="card"
    on.submit={
      @is_changed = false
      await Server.account.change_password(form)
      form.reset()
      @is_changed = true
    }
  >
    <Field
      label="Current password"
      name="old_password"
      type="password"
      required
      autocomplete="current-password"
    />
    <Field
      label="New password"
      name="new_password"
      type="password"
      required
      autocomplete="new-password"
    />
    <footer><button>"Change password"</button></footer>
    <p role="status">
      if @is_changed { "Your password has been changed." }
    </p>
  </form>
}
