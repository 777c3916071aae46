// Signing in, and a person's own account.
import server/backend { Password, Session, User }
import ./access
import ./state { database, State }

pub data Me {
  id: Text,
  name: Text,
  is_manager: Bool,
  is_planner: Bool,
  is_admin: Bool,
  sign_offs_waiting: Int,
}

export query me(user: User, db: State) -> Me {
  viewer = access.viewer(db, user)
  reports = db.reports_of(viewer.id)
  Me {
    id: viewer.id,
    name: db.name_of(viewer.id),
    is_manager: not reports.is_empty(),
    is_planner: viewer.is_planner(),
    is_admin: viewer.role is :admin,
    sign_offs_waiting: reports.count(id => db.requests.get(id)?.status is some(:pending)),
  }
}

export mutation sign_in(edit session: Session, email: Text, password: Password) by anyone {
  safe to repeat

  backend.sign_in(edit session, email, password, database)
}

export mutation change_password(
  edit session: Session,
  user: User,
  old_password: Password,
  new_password: Password,
) {
  backend.change_password(edit session, user, old_password, new_password, database, (_, _) => {})
}
