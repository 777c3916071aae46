// The part of a person's drawer that's about their account.
import calls
import widgets/toasts
import ../../src/account
import ../../src/logins { Account, Login }
import ../../src/roles { Role }
import ./layout { Field }

pub view LoginPanel(person_id: Text, login: Login?) {
  live me = Server.account.me()
  live is_admin = @me?.is_admin == true

  <section class="stack">
    <h3>"Account"</h3>
    if login is some(found) {
      <p>
        "{found.email} " <span class="badge">{found.role.name}</span>
      </p>
      if found.is_invited {
        <p class="muted">"They haven't accepted their invitation yet."</p>
      }
      if found.may_change { <LoginButtons login={found} is_admin={@is_admin}/> }
    } else {
      <InvitationForm person_id={person_id} is_admin={@is_admin}/>
    }
    if @is_admin {
      <small class="muted">"An admin can demote or disable any other admin, including you."</small>
    }
  </section>
}

view InvitationForm(person_id: Text, is_admin: Bool) {
  <form on.submit={await Server.logins.invite(person_id, form)}>
    <Field label="Email" name="email" type="email" required autocomplete="off"/>
    <label>
      "Role"
      <select name="role">
        for role in Role.all.filter(it => is_admin or it is :employee) key role {
          <option value={role}>{role.name}</option>
        }
      </select>
    </label>
    <footer><button>"Send invitation"</button></footer>
  </form>
}

view LoginButtons(login: Login, is_admin: Bool) {
  live decision = calls.deciding_on(Account {
    person_id: login.person_id,
    email: login.email,
    role: login.role,
    is_disabled: login.is_disabled,
  })

  fn invite_again() {
    await Server.logins.invite_again(@decision.seen)
    toasts.show("A new invitation is on its way.", kind: :success)
  }

  <div class="row">
    for role in Role.all.filter(it => is_admin and it != login.role) key role {
      <button on.click={await Server.logins.set_role(@decision.seen, role)}>
        "Make {role.name}"
      </button>
    }
    <button on.click={await Server.logins.set_disabled(@decision.seen, not login.is_disabled)}>
      if login.is_disabled { "Enable" } else { "Disable" }
    </button>
    if login.is_invited {
      <button on.click={await invite_again()}>"Invite again"</button>
      <button on.click={await Server.logins.withdraw(@decision.seen)}>"Withdraw invitation"</button>
    }
  </div>
}
