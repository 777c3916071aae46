// One group: its drawing, how it stands, and what would move it on.
import locale
import ../../src/groups { Group, Shape }
import ../../src/requests { Stage }
import ../../src/standing { Standing }
import ./group_diagram { GroupDiagram }

pub fn shape_title(shape: Shape, size: Int) -> Text {
  match shape {
    :single => "Single move"
    :chain => "Chain of {size}"
    :swap => "Swap"
    :circle => "Circle of {size}"
  }
}

table badge_for(standing: Standing) -> (Str, Literal) {
  :ready                => ("Ready to release", "success")
  :needs_temporary_desk => ("Needs a temporary desk", "warning")
  :stranded             => ("Stranded", "danger")
  :awaiting_answers     => ("Awaiting answers", "primary")
  :needs_sign_offs      => ("Needs sign-offs", "warning")
  :behind_move          => ("Behind another move", "primary")
  :blocked              => ("Desk still taken", "muted")
}

fn names_at(group: Group, stage: Stage) -> List<Text> {
  group.members.filter(member => member.stage == stage).map(member => member.person.name)
}

// A layout can make thousands of offers, and the drawing marks each of them.
fn first_few(names: [Text]) -> Text {
  if names.size <= 10 { return locale.list(names) }
  "{names[..9].join(", ")} and {(names.size - 9).with_commas()} others"
}

fn explanation(group: Group) -> Text {
  blocker = group.blocker?.person.name else ""
  desk = group.members.first()?.to.name else ""
  everyone = locale.list(group.members.map(member => member.person.name))
  match group.standing {
    :ready => "Every manager has agreed, so a planner can release it."
    :needs_temporary_desk => "Someone has to wait at an empty desk, and there's none. A planner can add one on the floor plan."
    :stranded if group.blocker?.has_declined == true =>
      "{blocker} declined an offer, so {desk} stays taken. That strands {everyone}."
    :stranded => "{blocker}'s move was turned down, so {desk} stays taken. That strands {everyone}."
    :awaiting_answers => "Still to answer an offer: {first_few(names_at(group, :offered))}."
    :needs_sign_offs => "Still to be signed off: {locale.list(names_at(group, :pending))}."
    :behind_move => "It can be released once {blocker} has left {desk}."
    :blocked => "It can't go ahead unless {blocker} asks to leave {desk}."
  }
}

pub view GroupCard(group: Group, children: view()) {
  (words, tone) = badge_for(group.standing)

  <article class="card stack group">
    <div class="row">
      <h2>{shape_title(group.shape, group.members.size)}</h2>
      <span class="badge {tone}">{words}</span>
      <div class="row end">children()</div>
    </div>
    <GroupDiagram group={group}/>
    <p class="muted explanation">{explanation(group)}</p>
  </article>
}
