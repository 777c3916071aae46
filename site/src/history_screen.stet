// The planners' record of who did what.
import fields
import locale
import extra/data_table { DataTable, Query }
import ../../src/history
import ./layout { Shell }

data EventRow { id: Text, when: Text, what: Text }

EventRow is fields.Fields

view HistoryScreen(
  edit search: Text = "",
  edit page: Int = 1,
  edit page_size: Int = 25,
) at "/history" in Shell {
  live found =
    await Server.history.list(Query { search: @search, page: @page, page_size: @page_size })
  live query = Query { search: @search, page: @page, page_size: @page_size }
  live rows =
    @found.rows.map(it => EventRow { id: it.id, when: locale.date_time(it.at), what: it.text })
  live columns = [
    data_table.column("what", "What happened", sortable: false),
    data_table.column("when", "When", sortable: false, width: 200),
  ]
  live table = data_table.table(
    @rows,
    row => row.id,
    @columns,
    @query,
    server_total: @found.total,
    is_loading: @found.query != @query,
    on.query: (@search, @page, @page_size) = (value.search, value.page, value.page_size),
  )

  <title>"History"</title>
  <header>
    <hgroup><h1>"History"</h1><p>"Who asked, who agreed, and who changed the lists."</p></hgroup>
  </header>
  <DataTable table={@table} label="History" empty="Nothing has happened yet."/>
}
