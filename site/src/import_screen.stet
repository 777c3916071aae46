// Where a planner pastes a seating list.
import router
import widgets/toasts
import ../../src/account
import ../../src/spreadsheet
import ./layout { Shell }

const example = """
  Desk,Area,Name,Team,Manager,Email
  N-01,North wing,Ada Okafor,Design,Ben Ito,ada@example.com
  N-02,North wing,Ben Ito,Design,,ben@example.com
  N-03,North wing
  """

view ImportScreen() at "/import" in Shell {
  live me = await Server.account.me()

  <title>"Paste a seating list"</title>
  <header>
    <hgroup>
      <h1>"Paste a seating list"</h1>
      <p>
        "Copy the rows from a spreadsheet, under the headings Desk, Area, Name, Team, Manager and Email."
      </p>
    </hgroup>
  </header>
  if @me.is_planner { <ImportForm/> } else { <p class="empty">"Only a planner can do this."</p> }
}

view ImportForm() {
  <form
    on.submit={
      added = await Server.spreadsheet.load(form)
      (desks, people) =
        (added.desks.with_noun("desk", "desks"), added.people.with_noun("person", "people"))
      toasts.show("Added {desks} and {people}.", kind: :success)
      router.push("/floor")
    }
  >
    <label>
      "Rows"
      <textarea
        name="pasted"
        class="pasted"
        aria-label="Rows"
        placeholder={example}
        required
      ></textarea>
      <small>
        "Leave out the name for an empty desk, or the desk for someone who has none. Everyone who has an email address is invited at once."
      </small>
    </label>
    <footer><button class="primary">"Add them all"</button></footer>
  </form>
}
