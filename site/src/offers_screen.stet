// The planners' lists of the offers that are unanswered, and of those that were declined.
import fields
import locale
import extra/data_table { DataTable }
import ../../src/declines { ShownDecline }
import ../../src/offers
import ../../src/requests { ShownRequest }
import ./layout { Shell }
import ./offer_forms { WithdrawDialog }
import ./subjects { choosing, request_key }

view OffersScreen() at "/offers" in Shell {
  live unanswered = await Server.offers.list()
  live declined = await Server.declines.list()

  <title>"Offers"</title>
  <header>
    <hgroup>
      <h1>"Offers"</h1><p>"Offer a desk from the floor plan, or from a group that's held up."</p>
    </hgroup>
    <a class="button primary" href="/offers/layout">"Offer a whole layout"</a>
  </header>
  <section class="unanswered"><h2>"Unanswered"</h2><UnansweredTable listed={@unanswered}/></section>
  <section class="declines"><h2>"Declined"</h2><DeclinedTable listed={@declined}/></section>
}

data OfferRow { id: Text, name: Text, from: Text, to: Text, by: Text, when: Text }

OfferRow is fields.Fields

view UnansweredTable(listed: [ShownRequest]) {
  live rows = listed.map(offer => OfferRow {
    id: offer.person.id,
    name: offer.person.name,
    from: offer.from?.name else "",
    to: offer.to.name,
    by: offer.decider else "",
    when: locale.date_time(offer.asked_at),
  })

  live columns = [
    data_table.column("name", "Name"),
    data_table.column("from", "Sits at"),
    data_table.column("to", "Offered"),
    data_table.column("by", "By"),
    data_table.column("when", "When", sortable: false),
    data_table.actions_column("Withdraw", width: 120),
  ]
  live table = data_table.table(@rows, row => row.id, @columns)
  live choice = choosing(listed, request_key)

  fn ask_about(person_id: Text) {
    if listed.first_where(it => it.person.id == person_id) is some(offer) { @choice.open(offer) }
  }

  <DataTable table={@table} label="Unanswered offers" empty="No offer is waiting for an answer.">
    view cell(row, field) {
      match field {
        "actions" => <button
          class="small"
          aria-label="Withdraw {row.name}'s offer"
          on.click={ask_about(row.id)}
        >
          "Withdraw"
        </button>
        else => "{@table.cell_text(row, field)}"
      }
    }
  </DataTable>
  if @choice.chosen is some(offer) {
    <WithdrawDialog offer={offer} on.close={@choice.close()}/>
  }
}

data DeclineRow { id: Text, name: Text, to: Text, by: Text, when: Text, reason: Text }

DeclineRow is fields.Fields

view DeclinedTable(listed: [ShownDecline]) {
  live rows = listed.map(decline => DeclineRow {
    id: decline.person.id,
    name: decline.person.name,
    to: decline.to.name,
    by: decline.offered_by,
    when: locale.date_time(decline.at),
    reason: decline.reason,
  })

  live columns = [
    data_table.column("name", "Name"),
    data_table.column("to", "Declined"),
    data_table.column("by", "Offered by"),
    data_table.column("when", "When", sortable: false),
    data_table.column("reason", "Reason", sortable: false, cell_class: "reason"),
  ]
  live table = data_table.table(@rows, row => row.id, @columns)

  <DataTable table={@table} label="Declined offers" empty="There are no declined offers."/>
}
