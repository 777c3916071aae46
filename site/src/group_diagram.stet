// Draws a group as a row of desks, with an arrow from each person to the desk that they want.
import avatar { Avatar }
import icons { Icon }
import ../../src/groups { Group }
import ./request_parts { SignOff }

pub view GroupDiagram(group: Group) {
  live is_circle = group.shape is :swap | :circle

  first = group.members.first() else return

  <div class="scroller" tabindex="0" role="group" aria-label="Who wants whose desk">
    <div class="diagram" class.closed={@is_circle}>
      <ol>
        for member in group.members.reversed() key member.person.id {
          <Stop label={member.from?.name else "No desk"} name={member.person.name}>
            <SignOff request={member}/>
          </Stop>
        }
        if group.blocker is some(blocker) {
          <Stop
            label={first.to.name}
            name={blocker.person.name}
            class="outside"
            class.refused={group.standing is :stranded}
          >
            if blocker.has_declined {
              <span class="status sign-off danger">"Declined an offer"</span>
            } else if blocker.request is some(request) {
              <SignOff request={request}/>
            } else if group.standing is :stranded {
              <span class="status sign-off danger">"Was turned down"</span>
            } else {
              <span class="status sign-off">"Hasn't asked to move"</span>
            }
          </Stop>
        } else if not @is_circle {
          <li class="stop outside vacant">
            <b class="stop-label">{first.to.name}</b>
            <span class="name">"Empty"</span>
          </li>
        }
      </ol>
      if @is_circle {
        <div class="way-up"></div>
        <p class="way-back">
          <Icon name={icons.chevron_up} class="arrowhead"/>
          <span>
            "{first.person.name} goes to {first.to.name} by way of {group.steps.first()?.to.name else "a temporary desk"}"
          </span>
        </p>
      }
    </div>
  </div>
}

view Stop(label: Str, name: Str, children: view(), ...li) {
  <li class="stop" ...>
    <b class="stop-label">{label}</b>
    <Avatar name={name}/>
    <span class="name">{name}</span>
    <small>children()</small>
  </li>
}
