// The list of accounts. For a trainee the query is refused, and they get the error page.
import widgets/dialog
import ../../src/account { UserName }
import ../../src/people { Person }
import ../../src/roles { Role }
import ./layout { Field, Shell }

view PeopleScreen() at "/people" in Shell {
  live everyone = await Server.people.list()
  live is_admin = await Server.account.is_admin()

  // An admin who invites someone again may give them another role. Returns false if the admin
  // thinks better of it.
  fn invite(name: UserName, email: Text, role: Role) -> Bool {
    if @is_admin and open_invitation(@everyone, email) is some(person) and person.role != role {
      if not await change_role(person, role) { return false }
    }

    await Server.people.invite(name, email, role)
    true
  }

  <title>"People"</title>
  <h1>"People"</h1>
  <ul class="list people">
    for person in @everyone { <PersonRow person={person} is_admin={@is_admin}/> }
  </ul>
  <h2>"Invite someone"</h2>
  <form class="card short-form" on.submit={if await invite(form) { form.reset() }}>
    <Field label="Their name" name="name" required autocomplete="off"/>
    <Field label="Their email" name="email" type="email" required autocomplete="off"/>
    <label>
      "Their role"
      <select name="role">
        for role in Role.all.filter(it => @is_admin or it is :trainee) key role {
          <option value={role}>{role.name}</option>
        }
      </select>
    </label>
    if @is_admin {
      <p class="muted">"An admin can demote or disable any other admin, including you."</p>
    }
    <button class="primary">"Invite"</button>
  </form>
}

// Finds someone who can be invited again. The server refuses that for a disabled person, so asking
// about them would change their role and then fail to invite them.
fn open_invitation(everyone: [Person], email: Str) -> Person? {
  person = try everyone.first_where(it => it.email.equals_no_case_ascii(email))
  if person.is_invited and not person.is_disabled { person } else { none }
}

// Asks first, and returns false if the answer is no.
fn change_role(take person: Person, role: Role) -> Bool {
  warning = "They could demote or disable any other admin, including you."
  is_agreed = await dialog.confirm(
    "Make {person.name} ({person.email}) {if role is :trainee { "a" } else { "an" }} {role.name}?",
    detail: if role is :admin { warning } else { "" },
    accept: "Make {role.name}",
    is_destructive: role is :admin,
  )

  if is_agreed { await Server.people.set_role(person.id, role) }
  is_agreed
}

view PersonRow(person: Person, is_admin: Bool) {
  <li tabindex="-1">
    <div>
      "{person.name} ({person.email})"
      <small>
        {person.role.name}
        if person.is_invited { ", invited" }
      </small>
    </div>
    if person.may_change {
      <span class="row">
        for role in Role.all.filter(it => is_admin and it != person.role) key role {
          <button
            aria-label="Make {person.email} {role.name}"
            on.click={_ = await change_role(person, role)}
          >
            "Make {role.name}"
          </button>
        }
        verb = if person.is_disabled { "Enable" } else { "Disable" }
        <button
          aria-label="{verb} {person.email}"
          on.click={await Server.people.set_disabled(person.id, not person.is_disabled)}
        >
          {verb}
        </button>
        if person.is_invited {
          <button
            aria-label="Delete {person.email}"
            on.click={await Server.people.withdraw(person.id)}
          >
            "Delete"
          </button>
        }
      </span>
    }
  </li>
}
