// The planners' ways to make an offer, and to withdraw one.
import calls { Seen }
import widgets/combobox { Option }
import widgets/dialog
import widgets/toasts
import ../../src/floor { Named, ShownDesk }
import ../../src/offers
import ../../src/people
import ../../src/requests { ShownRequest }
import ./person_forms { as_option, matching }

pub fn can_be_offered(desk: ShownDesk) -> Bool {
  desk.promised_to is none and not desk.is_temporary and not desk.is_lent
}

// Offers this desk to whoever is chosen.
pub view OfferDeskForm(desk: ShownDesk) {
  live everyone = Server.people.list()
  var typed = ""

  fn offer(offered_to: Text) {
    await Server.offers.make(offered_to, desk.id)
    toasts.show("Offered {desk.label}.", kind: :success)
  }

  // allow(unchecked-edit): an offer replaces nothing, and the server checks that it's allowed.
  <form class="inline-form" on.submit={await offer(form)}>
    <label>
      "Offer it to"
      <combobox.SearchableSelect
        name="offered_to"
        aria-label="Offer it to"
        required
        options={@everyone.map(listed => matching(listed.map(as_option), @typed))}
        on.search={@typed = value}
      />
    </label>
    <button>"Offer"</button>
  </form>
}

// Offers this person whichever desk is chosen.
pub view OfferButton(person: Named) {
  var is_open = false

  <button on.click={@is_open = true}>"Offer {person.name} a desk"</button>
  if @is_open {
    <OfferDialog person={person} on.close={@is_open = false}/>
  }
}

view OfferDialog(person: Named, on.close) {
  live desks = Server.floor.plan()
  var typed = ""

  <dialog.Dialog aria-label="An offer for {person.name}" on.close={on.close()}>
    <h2>"An offer for {person.name}"</h2>
    // allow(unchecked-edit): an offer replaces nothing, and the server checks that it's allowed.
    <form
      on.submit={
        await Server.offers.make(person.id, form)
        await on.close()
      }
    >
      <p class="muted">"They can accept or decline, and then their manager signs off."</p>
      <label>
        "Desk"
        <combobox.SearchableSelect
          name="desk_id"
          aria-label="Desk"
          required
          options={@desks.map(plan => matching(desks_for(person, plan), @typed))}
          on.search={@typed = value}
        />
      </label>
      <footer>
        <button type="button" on.click={on.close()}>"Cancel"</button>
        <button class="primary">"Make the offer"</button>
      </footer>
    </form>
  </dialog.Dialog>
}

// The empty desks come first.
fn desks_for(person: Named, plan: [ShownDesk]) -> List<Option> {
  plan
    .filter(desk => can_be_offered(desk) and desk.occupant?.id != person.id)
    .sorted_by(desk => desk.occupant is not none)
    .map(desk => Option {
      value: desk.id,
      label: "{desk.label} ({desk.occupant?.name else "empty"})",
    })
}

pub view WithdrawDialog(offer: ShownRequest, on.close) {
  live decision = calls.deciding_on(offer)
  live question = "Withdraw the offer of {offer.to.name} to {offer.person.name}?"

  <dialog.Dialog aria-label={@question} on.close={on.close()}>
    <h2>{@question}</h2>
    <form
      on.submit={
        await Server.offers.withdraw(@decision.seen)
        await on.close()
      }
    >
      <p class="muted">"They're emailed, and someone else can then have the desk."</p>
      <footer>
        <button type="button" on.click={on.close()}>"Go back"</button>
        <button class="danger">"Withdraw it"</button>
      </footer>
    </form>
  </dialog.Dialog>
}
