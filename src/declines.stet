// The offers that were declined. Each is listed until its person's next offer or request.
import server/backend { Staff, User }
import ./access { Viewer }
import ./floor { Named, named_desk, named_person }
import ./state { State }

pub data ShownDecline { person: Named, to: Named, offered_by: Text, at: Moment, reason: Text }

pub fn shown(db: State, viewer: Viewer, person_id: Str) -> ShownDecline? {
  decline = try access.decline(db, viewer, person_id)
  ShownDecline {
    person: named_person(db, person_id),
    to: named_desk(db, decline.desk_id),
    offered_by: db.name_of(decline.offered_by),
    at: decline.at,
    reason: decline.reason,
  }
}

export query mine(user: User, db: State) -> ShownDecline? {
  viewer = access.viewer(db, user)
  shown(db, viewer, viewer.id)
}

// Lists those of the people whom the caller manages.
export query of_reports(user: User, db: State) -> List<ShownDecline> {
  viewer = access.viewer(db, user)
  newest_first(db.reports_of(viewer.id).map(id => shown(db, viewer, id)))
}

export query list(staff: Staff, db: State) -> List<ShownDecline> {
  viewer = access.viewer(db, User.of_staff(staff))
  newest_first(db.declines.all().keys().map(id => shown(db, viewer, id)))
}

fn newest_first(found: [ShownDecline?]) -> List<ShownDecline> {
  found.filter_map(it => copy it).sorted_by(it => it.at).reversed()
}
