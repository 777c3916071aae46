# Notes

## Open questions
The brief leaves these open. Each says what the app does for now.

- **Who gets a desk that two people want?** The first to ask. The desk is promised to them until their request is refused, withdrawn, canceled or carried out. A planner who disagrees can cancel the request.
- **Who signs off for someone with no manager, such as the boss?** Nobody, until a planner names a colleague as their manager. Two people may be each other's.
- **Should a late request hold up a chain that was ready?** It does, since a group is released whole. A planner can cancel the late request. If it's refused, the chain is ready again.
- **How far are planners trusted?** They keep the lists, so they can correct who sits where without a sign-off, and can name anyone as a manager, including themselves. The history records both.

## Who may see and do what
- **A visitor** sees only the sign-in form. People join by invitation.
- **An employee** sees the floor plan, who has asked for which desk, how each request stands, and the released steps. They ask for a desk, change or withdraw their own request, and tick off their own steps.
- **A manager** is an employee whom a planner has named as someone's manager. They also approve or refuse that person's requests.
- **A planner** also lists the desks and the people, invites employees, cancels requests, releases groups, ticks off anyone's step, and sees email addresses and the history.
- **An admin** is a planner who also gives out roles.

## Rules that always hold
1. No step sends a person to a desk that is still occupied.
2. Nobody has two desks, and no desk has two people.
3. Two people are never promised the same desk. That includes a temporary one.
4. A group is released whole or not at all, and only by a planner.
5. Nobody's move is released unless their manager has agreed to that very desk.
6. Only your own manager can approve or refuse your request, and nobody is their own manager.
7. A refusal holds up only the moves that depend on it.
8. Released steps never change, and are done in order. The last one leaves everyone at the desk that they asked for.
9. Your reason for asking, and the answer to it, are seen only by you, your manager and the planners.
10. Only a planner changes the lists of people and desks.
11. The history is never rewritten.
