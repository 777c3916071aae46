// The released moves, and each one's steps.
import fields
import icons { Icon }
import locale
import router
import time
import extra/data_table { DataTable }
import widgets/dialog
import ../../src/account
import ../../src/moves { ShownMove }
import ./layout { Shell }
import ./move_parts { Checklist, summary }

data MoveRow { number: Int, people: Text, day: time.Date, done: Int, size: Int, status: Text }

MoveRow is fields.Fields

fn MoveRow.new(move: ShownMove, today: time.Date?) -> MoveRow {
  MoveRow {
    number: move.number,
    people: move.people.join(", "),
    day: move.day,
    done: move.done,
    size: move.steps.size,
    status: status_of(move, today),
  }
}

fn status_of(move: ShownMove, today: time.Date?) -> Text {
  if move.done == move.steps.size { return "Finished" }
  if today is some(day) and move.day < day { return "Overdue" }
  if move.done > 0 { "Under way" } else { "Not begun" }
}

view MovesScreen() at "/moves" in Shell {
  live me = await Server.account.me()
  live released = await Server.moves.list()
  var today = locale.local_date(Clock.now())
  live rows = @released.map(move => MoveRow(move, @today))
  live columns = [
    data_table.column("number", "Move", width: 90),
    data_table.column("people", "People"),
    data_table.column("day", "Day", width: 140),
    data_table.column("done", "Steps done", sortable: false, width: 190),
    data_table.column("status", "Status", filter: true, width: 130),
  ]
  live table = data_table.table(@rows, row => "{row.number}", @columns)

  <title>"Moves"</title>
  <header>
    <hgroup><h1>"Moves"</h1><p>"The groups that have been released."</p></hgroup>
    if @me.is_planner {
      <a class="button" href="/history"><Icon name={icons.scroll_text}/>"History"</a>
    }
  </header>
  <DataTable table={@table} label="Moves" empty="Nothing has been released yet.">
    view cell(row, field) {
      match field {
        "number" => <a class="row-link" href="/moves/{row.number}">"Move {row.number}"</a>
        "day" => "{locale.date(row.day)}"
        "done" => <span class="steps-done">
          <progress value={row.done} max={row.size} aria-hidden="true"></progress>
          "{row.done} of {row.size}"
        </span>
        "status" => <span
          class="badge"
          class.success={row.done == row.size}
          class.danger={row.status == "Overdue"}
        >
          {row.status}
        </span>
        else => "{@table.cell_text(row, field)}"
      }
    }
  </DataTable>
}

view MoveScreen(number: Int) at "/moves/{number}" in Shell {
  live me = await Server.account.me()
  live move = await Server.moves.one(number)

  fn call_off() {
    detail = "The whole group goes back to the board, and can be released again."
    if await dialog.confirm(
      "Call off move {number}?",
      detail,
      accept: "Call it off",
      is_destructive: true,
    ) {
      await Server.moves.call_off(number)
      router.push("/groups")
    }
  }

  <title>"Move {number}"</title>
  <header>
    <hgroup><h1>"Move {number}"</h1><p>{summary(@move)}</p></hgroup>
    if @me.is_planner and @move.done == 0 {
      <button class="ghost" on.click={await call_off()}>"Call off"</button>
    }
    <button on.click={Window.print()}><Icon name={icons.printer}/>"Print"</button>
  </header>
  if @move.done == @move.steps.size {
    <p class="alert success">"Everyone has reached their new desk."</p>
  }
  <div class="card"><Checklist move={@move}/></div>
  if @move.why_final is some(why) { <p class="muted">{why}</p> }
}
