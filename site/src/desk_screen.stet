// One desk, in a drawer over the floor plan.
import avatar { Avatar }
import router
import ../../src/account
import ../../src/floor
import ../../src/requests
import ./ask_form { AskForm }
import ./desk_forms { DeskEditor, SeatingForm }
import ./floor_screen { FloorPlan }
import ./layout { Drawer }
import ./offer_forms { can_be_offered, OfferDeskForm }

view DeskScreen(id: Text) at "/floor/{id}" in FloorPlan {
  live me = await Server.account.me()
  live desks = await Server.floor.plan()
  live prospect = await Server.requests.prospect(id)

  desk = @desks.first_where(listed => listed.id == id) else return

  <Drawer title="Desk {desk.label}" subtitle={desk.area} on.close={router.return_to("/floor")}>
    if desk.occupant is some(person) {
      <p class="person"><Avatar name={person.name}/>"{person.name} sits here."</p>
    } else {
      <p>"Nobody sits here."</p>
    }
    if desk.is_offered and desk.promised_to is some(person) {
      <p>"It has been offered to {person.name}, who has yet to answer."</p>
    }
    if desk.occupant?.id != @me.id {
      <AskForm desk_id={id} label={desk.label} prospect={@prospect}/>
    }
    if @me.is_planner and can_be_offered(desk) {
      <section class="stack">
        <hgroup>
          <h3>"Offer this desk"</h3>
          <p>"They can accept or decline, and then their manager signs off."</p>
        </hgroup>
        <OfferDeskForm desk={desk}/>
      </section>
    }
    if @me.is_planner {
      <section class="stack">
        <hgroup>
          <h3>"Correct the list"</h3><p>"These change the plan at once, with no sign-off."</p>
        </hgroup>
        <SeatingForm desk={desk}/>
        <DeskEditor desk={desk}/>
      </section>
    }
  </Drawer>
}
