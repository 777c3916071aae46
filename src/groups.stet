// The groups that haven't been released yet, which everyone in the office may see.
import server/backend { User }
import ./access
import ./floor { Named, named_desk, named_person }
import ./linking { is_circle }
import ./planning { Plan }
import ./requests { ShownRequest }
import ./standing { Standing }
import ./state { State, Stranding }
import ./steps { Step }

pub type Shape = single | chain | swap | circle

pub table shape_of(is_closed: Bool, size: Int) -> Shape {
  false | 1 => :single
  false | _ => :chain
  true  | 2 => :swap
  true  | _ => :circle
}

pub data ShownStep { person: Named, from: Named?, to: Named }

pub fn shown_step(db: State, step: Step) -> ShownStep {
  ShownStep {
    person: named_person(db, step.person_id),
    from: step.from.map(id => named_desk(db, id)),
    to: named_desk(db, step.to),
  }
}

// Someone outside a chain who sits at the desk that it's heading for.
pub data Blocker { person: Named, request: ShownRequest?, has_declined: Bool }

// `members` are in the order that they move, and `id` is the first one's.
pub data Group {
  key id: Text,
  shape: Shape,
  standing: Standing,
  members: List<ShownRequest>,
  blocker: Blocker?,
  steps: List<ShownStep>,
}

pub fn shown(db: State, plan: Plan) -> Group {
  Group {
    id: plan.line[0].person_id,
    shape: shape_of(is_circle(plan.line), plan.line.size),
    standing: plan.standing,
    members: plan.line.filter_map(wish => requests.shown_for(db, wish.person_id)),
    blocker: shown_blocker(db, plan),
    steps: plan.steps.map(step => shown_step(db, step)),
  }
}

fn shown_blocker(db: State, plan: Plan) -> Blocker? {
  id = try planning.blocker(db, plan.line)
  first = try db.requests.get(plan.line[0].person_id)
  Blocker {
    person: named_person(db, id),
    request: requests.shown_for(db, id),
    has_declined: first.stranding == Stranding { occupant_id: id, cause: :decline },
  }
}

export query list(user: User, db: State) -> List<Group> {
  _ = access.viewer(db, user)
  planning.plans(db).map(plan => shown(db, plan)).sorted_by(group => Int(group.standing))
}

export query mine(user: User, db: State) -> Group? {
  shown(db, try planning.plan_with(db, access.viewer(db, user).id))
}

// The group that a request would make or join.
pub data Outlook { shape: Shape, others: List<Text>, blocker: Text? }

pub fn outlook(db: State, person_id: Str, desk_id: Str) -> Outlook? {
  line = try planning.line_if_asked(db, person_id, desk_id)
  Outlook {
    shape: shape_of(is_circle(line), line.size),
    others: line
      .filter(wish => wish.person_id != person_id)
      .map(wish => db.name_of(wish.person_id)),
    blocker: planning.blocker(db, line).map(id => db.name_of(id)),
  }
}
