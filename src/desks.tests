import test_tabs { css }
import server/scenarios { TestClient }
import ./account { signed_in }
import ./main { play }
import ./people { add_person, find_person }

pub fn add_desks(planner: TestClient, label: Str, count: DeskCount, is_temporary: Bool = false) {
  planner.send(Server.desks.add(DeskDetails { label, area: "North", is_temporary }, count))
}

pub fn find_desk(client: TestClient, label: Str) -> ShownDesk {
  plan = client.send(Server.floor.plan())
  plan.first_where(desk => desk.label == label) else panic("there's no such desk")
}

pub fn seat_at(planner: TestClient, name: Str, label: Str) {
  planner.send(Server.desks.seat(find_desk(planner, label).id, find_person(planner, name).id))
}

// Returns who sits where, as in "D1 Ann, D3 Bo".
pub fn seating(client: TestClient) -> Text {
  plan = client.send(Server.floor.plan())
  plan.filter_map(desk => "{desk.label} {(try desk.occupant).name}").join(", ")
}

test "a planner lists a row of desks, seats someone, and corrects the list"
    with scenarios, test_tabs {
  play(() => {
    tab = signed_in("admin").open_tab("/floor")
    expect tab.is_visible("No desks have been listed yet.")
    tab.click("Add desks")
    tab.type("Area", "North")
    tab.type("First label", "N-8")
    tab.type("How many", "4")
    tab.click("Add")
    expect tab.texts(css(".desk-label")) == ["N-8", "N-9", "N-10", "N-11"]

    tab.click(css(".desk-label", text: "N-9"))
    tab.type(css("[name=person_id]"), "Admin")
    tab.click("Seat")
    tab.type("Area", "East")
    tab.click("Save")
    tab.click(css(".desk-label", text: "N-10"))
    tab.click("Remove this desk")
    tab.click("Remove")
    expect tab.texts(css(".area h2")) == ["East", "North"]
    expect tab.texts(css(".desk-label")) == ["N-9", "N-8", "N-11"]
    expect tab.texts(css(".occupant")) == ["Admin", "Empty", "Empty"]
    expect tab.texts(css(".legend li")) == ["Your desk 1", "Free 2"]

    tab.type("Find a person or a desk", "adm")
    expect tab.texts(css(".desk-label")) == ["N-9"]
    tab.click(css(".desk-label"))
    tab.click("Mark as empty")
    tab.click("It's empty")
    expect tab.is_visible("Nobody sits here.")
  })
}

test "a person has one desk, and a desk has one person" with scenarios {
  play(() => {
    admin = signed_in("admin")
    add_desks(admin, "D1", 2)
    _ = add_person(admin, "Ann")
    seat_at(admin, "Ann", "D1")
    seat_at(admin, "Ann", "D2")
    expect seat_at(admin, "Admin", "D2") fails e and e.message == "Ann sits at D2."
    expect seating(admin) == "D2 Ann"

    admin.send(Server.people.remove(Seen.of(find_person(admin, "Ann"))))
    expect seating(admin) == ""
  })
}

test "a planner's mistakes are explained, and save nothing" with scenarios {
  play(() => {
    admin = signed_in("admin")
    add_desks(admin, "D2", 1)
    add_desks(admin, "T1", 1, is_temporary: true)
    expect add_desks(admin, "d1", 3) fails e and e.message == "There's already a desk called d2."
    expect seat_at(admin, "Admin", "T1") fails e and e.message.contains("is a temporary desk")

    while_empty = Seen.of(find_desk(admin, "D2"))
    seat_at(admin, "Admin", "D2")
    expect admin.send(Server.desks.clear(while_empty)) fails e and e.code == "changed_elsewhere"
    expect admin.send(Server.desks.remove(Seen.of(find_desk(admin, "D2")))) fails e
      and e.message == "Admin sits at D2."
    expect admin.send(Server.floor.plan()).size == 2
  })
}
