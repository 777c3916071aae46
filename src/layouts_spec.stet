// What the claims in layouts.stet mean by making a layout's offers.
part of layouts

// Each of these people has been offered their desk, and keeps any request that was turned down.
// Nobody else's row has changed.
spec fn offers_only(before: State, after: State, placements: [Placement]) -> Bool {
  are_made = every it in placements {
    before.wanted_by(it.person.id) is none
      and after.requests.row(it.person.id) is some(request)
      and request.desk_id == it.desk.id
      and request.status is :offered(offer)
      and offer.earlier == before.requests.row(it.person.id)?.set_aside()
  }

  are_made and every id: Text {
    after.requests.row(id) == before.requests.row(id) or any it in placements { it.person.id == id }
  }
}
