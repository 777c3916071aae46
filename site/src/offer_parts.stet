// The pieces that show an offer to its person, and a decline to whoever may read it.
import calls
import widgets/dialog
import ../../src/declines { ShownDecline }
import ../../src/offers
import ../../src/requests { ShownRequest }
import ./request_parts { Route }
import ./subjects { choosing, request_key }

pub view MyOffer(offer: ShownRequest) {
  live decision = calls.deciding_on(offer)
  live declining = choosing([offer], request_key)

  <div class="card stack my-offer">
    <hgroup>
      <h2>"{offer.decider else "A planner"} has offered you {offer.to.name}"</h2>
      <p>"It's kept for you until you answer. If you accept, your manager is asked to sign off."</p>
    </hgroup>
    <Route from={offer.from} to={offer.to} class="large"/>
    <div class="row">
      <button class="primary" on.click={await Server.offers.accept(@decision.seen)}>
        "Accept"
      </button>
      <button on.click={@declining.open(offer)}>"Decline"</button>
    </div>
  </div>
  if @declining.chosen is not none {
    <dialog.Dialog aria-label="Decline {offer.to.name}?" on.close={@declining.close()}>
      <h2>"Decline {offer.to.name}?"</h2>
      <form on.submit={await Server.offers.decline(@decision.seen, form)}>
        <p class="muted">
          "Someone else can then have it, and anyone who wants your desk is stranded."
        </p>
        <label>
          "Why not?"
          <textarea name="reason" aria-label="Why not?" rows="2" autofocus></textarea>
          <small>"Optional. Only you, your manager and the planners can read it."</small>
        </label>
        <footer>
          <button type="button" on.click={@declining.close()}>"Go back"</button>
          <button class="danger">"Decline the offer"</button>
        </footer>
      </form>
    </dialog.Dialog>
  }
}

pub view Declined(who: Str, decline: ShownDecline) {
  <div class="card stack declined">
    <p>"{who} declined {decline.offered_by}'s offer of {decline.to.name}."</p>
    if not decline.reason.is_empty() {
      <p class="note"><small>"Reason "</small>{decline.reason}</p>
    }
  </div>
}
