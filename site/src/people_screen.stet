// The planners' table of people. Each person opens in a drawer over it.
import avatar { Avatar }
import fields
import icons { Icon }
import router
import extra/data_table { DataTable }
import widgets/dialog
import ../../src/account
import ../../src/logins { Login }
import ../../src/people { ListedPerson }
import ./layout { Drawer, Shell }
import ./login_panel { LoginPanel }
import ./person_forms { NewPersonForm, PersonEditor, RemovePersonButton }

data PersonRow { id: Text, name: Text, team: Text, desk: Text, manager: Text, account: Text }

PersonRow is fields.Fields

fn PersonRow.new(person: ListedPerson, login: read Login?) -> PersonRow {
  PersonRow {
    id: person.id,
    name: person.details.name,
    team: person.details.team,
    desk: person.desk else "",
    manager: person.manager else "",
    account: match login {
      none => "not invited"
      some(account) if account.is_disabled => "disabled"
      some(account) if account.is_invited => "invited"
      some(account) => account.role.name
    },
  }
}

view PeopleTable(children: view()) in Shell {
  live everyone = await Server.people.list()
  live accounts = await Server.logins.list()
  live login_of = Map.of(@accounts, login => (login.person_id, login))
  live rows = @everyone.map(person => PersonRow(person, @login_of.get(person.id)))
  live columns = [
    data_table.column("name", "Name"),
    data_table.column("team", "Team", filter: true),
    data_table.column("desk", "Desk", cell_class: "seat"),
    data_table.column("manager", "Manager", cell_class: "manager"),
    data_table.column("account", "Account", filter: true),
  ]
  live table = data_table.table(@rows, row => row.id, @columns, default_sort: "name")
  var is_adding = false

  <title>"People"</title>
  <header>
    <hgroup><h1>"People"</h1><p>"Who works here, and who signs off on their moves."</p></hgroup>
    <a class="button" href="/import">"Paste a list"</a>
    <button class="primary" on.click={@is_adding = true}>
      <Icon name={icons.plus}/>"Add a person"
    </button>
  </header>
  <DataTable table={@table} label="People">
    view cell(row, field) {
      match field {
        "name" => <a class="row-link person" href="/people/{row.id}" aria-label={row.name}>
          <Avatar name={row.name}/><span class="name">{row.name}</span>
        </a>
        "manager" if row.manager.is_empty() => <span class="status warning">"None yet"</span>
        "account" => <span class="badge">{row.account}</span>
        else => "{@table.cell_text(row, field)}"
      }
    }
  </DataTable>
  if @is_adding {
    <dialog.Dialog aria-label="New person" on.close={@is_adding = false}>
      <h2>"New person"</h2>
      <NewPersonForm everyone={@everyone} on.close={@is_adding = false}/>
    </dialog.Dialog>
  }
  children()
}

view PeopleScreen() at "/people" in PeopleTable {}

view PersonScreen(id: Text) at "/people/{id}" in PeopleTable {
  live me = await Server.account.me()
  live everyone = await Server.people.list()
  live accounts = await Server.logins.list()

  person = @everyone.first_where(listed => listed.id == id) else return

  <Drawer
    title={person.details.name}
    subtitle={person.details.team}
    on.close={router.return_to("/people")}
  >
    <PersonEditor person={person} everyone={@everyone} is_admin={@me.is_admin}/>
    <LoginPanel person_id={id} login={@accounts.first_where(login => login.person_id == id)}/>
    <section><RemovePersonButton person={person}/></section>
  </Drawer>
}
