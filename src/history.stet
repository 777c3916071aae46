// A record of who did what, for the planners. It leaves out the notes on requests.
import text_search
import extra/data_table { Query, ServerPage }
import server/backend { Staff, Tx }
import ./state { Event, State }

// `deed` goes on from the caller's name, as in "asked for D4".
pub fn record(edit db: State, edit tx: Tx, deed: Str) {
  who = db.people.find(it => it.account, tx.user_id)?.1.name else "Someone"
  db.history.insert(tx.new_id(), Event { at: tx.now, text: "{who} {deed}." })
}

pub data ShownEvent { key id: Text, at: Moment, text: Text }

// Lists the newest first.
export query list(_: Staff, db: State, query: Query) -> ServerPage<ShownEvent> {
  words = query.search_words()
  events = db.history.all()
    .reversed()
    .map(row => ShownEvent { id: row.key(), at: row.value().at, text: row.value().text })
  query.page_of(events.filter(event => words.all(word => text_search.contains(event.text, word))))
}
