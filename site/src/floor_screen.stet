// The floor plan has a tile for each desk, and each tile opens a drawer over it.
import avatar { Avatar }
import icons { Icon }
import text_search
import ../../src/account
import ../../src/floor { ShownDesk }
import ./desk_forms { AddDesksDialog }
import ./layout { Shell }

// The name of each is also the class of its tiles.
table Availability | legend: Str {
  mine             | "Your desk"
  free             | "Free"
  leaving          | "May come free"
  promised         | "Promised"
  offered          | "Offered"
  taken            | "Taken"
  temporary        | "Temporary"
}

fn availability(desk: ShownDesk, my_id: Str) -> Availability {
  if desk.occupant?.id == my_id { return :mine }
  if desk.is_temporary or desk.is_lent { return :temporary }
  if desk.is_offered { return :offered }
  if desk.promised_to is not none { return :promised }
  if desk.occupant_wants is not none { return :leaving }
  if desk.occupant is none { :free } else { :taken }
}

fn is_match(desk: ShownDesk, search: Str) -> Bool {
  text_search.contains("{desk.label} {desk.area} {desk.occupant?.name else ""}", search.trim())
}

pub fn areas_of(desks: [ShownDesk]) -> List<Text> {
  var areas = List<Text>()
  for desk in desks {
    if not areas.has(desk.area) { areas.push(desk.area) }
  }

  areas
}

pub view FloorPlan(children: view()) in Shell {
  live me = await Server.account.me()
  live desks = await Server.floor.plan()
  var search = ""
  var is_adding = false
  live found = @desks.filter(desk => is_match(desk, @search))

  <title>"Floor plan"</title>
  <header>
    <hgroup>
      <h1>"Floor plan"</h1><p>"Pick a desk to ask for it, even if someone sits there now."</p>
    </hgroup>
    if @me.is_planner {
      <a class="button" href="/import">"Paste a list"</a>
      <button class="primary" on.click={@is_adding = true}>
        <Icon name={icons.plus}/>"Add desks"
      </button>
    }
  </header>
  <div class="row">
    <input
      type="search"
      class="search"
      aria-label="Find a person or a desk"
      placeholder="Find a person or a desk"
      value={edit @search}
    />
    <ul class="legend row end">
      for kind in Availability.all {
        count = @desks.count(desk => availability(desk, @me.id) == kind)
        if count > 0 {
          <li><span class="swatch {kind.name}"></span>"{kind.legend} " <b>"{count}"</b></li>
        }
      }
    </ul>
  </div>
  if @found.is_empty() {
    <p class="empty">
      if @desks.is_empty() {
        "No desks have been listed yet."
      } else {
        "Nothing matches that search."
      }
    </p>
  }
  for area in areas_of(@found) {
    <section class="area">
      <h2>{area}</h2>
      <ul class="desks">
        for desk in @found if desk.area == area { <li><DeskTile desk={desk} my_id={@me.id}/></li> }
      </ul>
    </section>
  }
  if @is_adding {
    <AddDesksDialog areas={areas_of(@desks)} on.close={@is_adding = false}/>
  }
  children()
}

view FloorScreen() at "/floor" in FloorPlan {}

view DeskTile(desk: ShownDesk, my_id: Str) {
  <a class="desk {availability(desk, my_id).name}" href="/floor/{desk.id}">
    <b class="desk-label">{desk.label}</b>
    if desk.occupant is some(person) {
      <Avatar name={person.name}/>
      <span class="occupant">{person.name}</span>
    } else {
      <span class="occupant muted">
        if desk.is_temporary or desk.is_lent { "Temporary" } else { "Empty" }
      </span>
    }
    if desk.promised_to is some(next) {
      <small>"{if desk.is_offered { "Offered to" } else { "Wanted by" }} {next.name}"</small>
    } else if desk.occupant_wants is some(wanted) {
      <small>
        "{if desk.occupant_has_offer { "Has an offer of" } else { "Asked for" }} {wanted.name}"
      </small>
    }
  </a>
}
