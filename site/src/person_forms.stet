// Adding, editing and removing a person.
import calls
import editing { Draft }
import router
import text_search
import widgets/combobox { Option }
import widgets/dialog
import ../../src/people { ListedPerson, PersonDetails }
import ./layout { Field }

pub view NewPersonForm(everyone: [ListedPerson], on.close) {
  var draft = Draft<PersonDetails>.blank()

  <form
    edits={edit @draft}
    key={1}
    on.submit={
      id = await Server.people.add(form)
      router.push("/people/{id}")
      await on.close()
    }
  >
    <PersonFields details={edit @draft}/>
    <ManagerField details={edit @draft} managers={everyone.map(as_option)}/>
    <footer>
      <button type="button" on.click={on.close()}>"Cancel"</button>
      <button class="primary">"Add"</button>
    </footer>
  </form>
}

pub view PersonEditor(person: ListedPerson, everyone: [ListedPerson], is_admin: Bool) {
  var draft = Draft.of(person.details)
  live others = everyone.filter(other => other.id != person.id).map(as_option)

  <form
    edits={edit @draft}
    key={person.id}
    on.submit={
      await Server.people.update(person.id, form)
      router.return_to("/people")
    }
  >
    <PersonFields details={edit @draft}/>
    if is_admin {
      <ManagerField details={edit @draft} managers={@others}/>
    } else {
      <p>
        "Manager: " <b class="manager">{person.manager else "None yet"}</b><br/>
        <small class="muted">"Only an admin can change this."</small>
      </p>
    }
    <footer><button class="primary">"Save"</button></footer>
  </form>
}

view PersonFields(edit details: Draft<PersonDetails>) {
  <Field label="Name" value={edit @details.name} required autocomplete="off"/>
  <Field label="Team" value={edit @details.team}/>
}

view ManagerField(edit details: Draft<PersonDetails>, managers: [Option]) {
  var typed = ""

  <label>
    "Manager"
    <combobox.SelectField
      aria-label="Manager"
      value={edit @details.manager_id}
      options={matching(managers, @typed)}
      saved={managers.first_where(option => option.value == @details.manager_id.text())}
      on.search={@typed = value}
    />
  </label>
}

pub fn as_option(person: ListedPerson) -> Option {
  Option { value: person.id, label: person.details.name }
}

pub fn matching(options: [Option], typed: Str) -> List<Option> {
  options.filter(option => text_search.contains(option.label, typed))
}

pub view RemovePersonButton(person: ListedPerson) {
  live decision = calls.deciding_on(person)

  fn remove() {
    question = "Remove {person.details.name}?"
    detail = "Their desk is freed, and their request or offer and their account are deleted."
    if await dialog.confirm(question, detail, accept: "Remove", is_destructive: true) {
      await Server.people.remove(@decision.seen)
      router.return_to("/people")
    }
  }

  <button class="ghost danger" on.click={await remove()}>"Remove from the list"</button>
}
