// A user's own account, and for a director, the school's name.
import editing { Draft }
import widgets/toasts
import ../../src/account
import ../../src/public_page
import ../../src/records { Name }
import ./layout { Field, StaffLayout }
import ../../src/publishing

view AccountScreen() at "/account" in StaffLayout {
  live me = await Server.account.me()
  live school_name = await Server.public_page.school_name()

  <title>"Settings"</title>
  <div class="stack settings">
    <h1>"Settings"</h1>
    if @me.is_director { <SchoolNameForm name={@school_name}/> }
    <OwnNameForm name={@me.name}/>
    <PasswordForm/>
  </div>
}

view SchoolNameForm(name: Name) {
  var draft = Draft.of(name)

  <form
    class="card"
    edits={edit @draft}
    key="school"
    on.submit={
      await Server.publishing.rename_school(form)
      toasts.show("The public page has the new name.", kind: :success)
    }
  >
    <Field label="The school's name, as visitors see it" value={edit @draft} required/>
    <button>"Rename the school"</button>
  </form>
}

view OwnNameForm(name: Name) {
  var draft = Draft.of(name)

  <form
    class="card"
    edits={edit @draft}
    key="own"
    on.submit={
      await Server.account.rename(form)
      toasts.show("Your name has been changed.", kind: :success)
    }
  >
    <Field label="Your name" value={edit @draft} required autocomplete="name"/>
    <button>"Change your name"</button>
  </form>
}

view PasswordForm() {
  <form
    class="card"
    on.submit={
      await Server.account.change_password(form)
      form.reset()
      toasts.show("Your password has been changed.", kind: :success)
    }
  >
    <Field
      label="Current password"
      name="old_password"
      type="password"
      required
      autocomplete="current-password"
    />
    <Field
      label="New password"
      name="new_password"
      type="password"
      required
      autocomplete="new-password"
    />
    <button>"Change password"</button>
  </form>
}
