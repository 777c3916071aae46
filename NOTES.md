# Notes

## Who may see and do what
- **A visitor** sees only the sign-in form. People join by invitation.
- **An employee** sees the floor plan, who has asked for or been offered which desk, how each request stands, and the released steps. They ask for a desk, change or withdraw their own request, accept or decline their own offer, and tick off or undo their own steps.
- **A manager** is an employee who has been named as someone's manager. They also approve or refuse that person's requests.
- **A planner** also lists the desks and the people, invites employees, makes and withdraws offers, downloads the seating, cancels requests, releases groups, ticks off or undoes anyone's step, calls moves off, and sees email addresses and the history.
- **An admin** is a planner who also gives out roles, and names, changes or removes the manager of someone who is already listed.

## Rules that always hold
1. No step sends a person to a desk that is still occupied.
2. Nobody has two desks, and no desk has two people.
3. Two people are never promised the same desk. That includes a temporary one.
4. A group is released whole or not at all, and only by a planner.
5. Nobody's move is released unless their manager has agreed to that very desk.
6. Only your own manager can approve or refuse your request, and nobody is their own manager.
7. A refusal holds up only the moves that depend on it.
8. Released steps never change, and are done in order. The last one leaves everyone at the desk that they asked for.
9. Your reason for asking or declining, and the answer to a request, are seen only by you, your manager and the planners.
10. Only a planner cancels a request, makes or withdraws an offer, or changes the lists of people and desks.
11. The history is never rewritten.
12. Nobody else undoes the cancellation of your request, or puts it back to pending, unless its approval was by a former manager.
13. Only an admin changes who manages someone who is already listed.
14. Until a turn-down is forgotten, asking again for that desk, or being offered it, never holds up its occupant's ready group.
15. Clearing a turned-down request changes no group's standing.
16. Nobody's move is released on an offer unless they accepted it themselves, and their manager then approved it.
17. An offered desk is never promised to anyone else, or borrowed as a temporary one.
18. A layout makes all of its offers or none, and changes nobody's seat or request.
19. Undoing a move's last tick and ticking it again leaves every seat and request as it was before the undo.
20. Only a step's own person or a planner undoes it, and one press undoes one step.
21. An undo never takes away a seat, a request or an offer that came after its move finished. It's refused instead.
22. A seating list that's saved has each of its lines as one row, with nobody lost or merged.
23. A dialog acts only on the request, offer, person, desk or move that it was opened for. Once closed, it stays closed until someone opens it.
24. The history shows every desk and manager that a planner gives someone, by hand or by pasting.

## Other rules
- A person has one request. Asking again replaces it, and needs a new sign-off. Asking has no daily limit.
- The first to ask holds a desk, until their request is refused, withdrawn, canceled or carried out. A planner who disagrees can cancel the request.
- Someone with no manager waits until an admin names one. Two people may be each other's.
- Anyone can ask for an occupied desk. Its occupant keeps it unless they move by their own request.
- A late request holds up a chain that was ready, since a group is released whole. If it's refused or canceled, the chain is ready again.
- A turn-down is a refusal or a cancellation. Its person can't ask for that desk again while the occupant is in a ready group, even after clearing the request or asking for another desk. They're told why before they ask. At any other time they may ask, and that includes once the group is released, even if its move is then called off.
- A turn-down is forgotten once that desk's occupant changes, even by a step that's then undone, or once a manager approves that person for that desk.
- In data from before turn-downs were remembered, each request that still stands refused or canceled counts, against whoever has that desk at the upgrade. One that had been cleared or replaced by then doesn't.
- A manager can change their mind until the release. A refusal can be reversed only while its desk is still available.
- A manager sees the names of the ten nearest people whom a refusal would strand. The board shows them all.
- A planner's cancellation strands people as a refusal does, and a manager can't reverse it.
- "Stay where I am" clears a turned-down request, and deletes its reason and its answer. Those behind it stay stranded while the request that was waiting for that desk stays open, and its occupant sits there and makes no new request. Someone who only asks for the desk afterward sees "Desk still taken".
- A planner can name a manager while adding or pasting a new person, and edit anyone's name and team. An edit of theirs that would change a manager is refused whole.
- When someone gets a new manager, an approval that hasn't been released has to be given again.
- In a circle, whoever asked first waits at the temporary desk. The app prefers one that's kept for the purpose, then one in the area that they're moving to, and otherwise borrows any empty desk that isn't promised. If there's none, the circle waits.
- A temporary desk is only reserved by a release, so until then the board may show the same one for two circles. A release is stopped if its steps are no longer those that the planner saw.
- A dialog about a request or an offer closes once that has gone from its list or been replaced, even by one for the same desk. So does one for a release once its group has other requests, and "An offer for Bo" once Bo no longer holds that group up. A yes-or-no question may stay open instead, and its yes is then refused.
- A chain that needs a desk from another move waits until that move has finished.
- Releasing a stranded group fails with "This group is stranded.", whatever stranded it.
- A moving day can't be one that has passed in every time zone. It doesn't stop a step from being ticked off earlier or later.
- Only a move's latest step can be undone, and no step asks to be confirmed. A move can be called off while no step is done, and its number isn't used again.
- Until a move has finished, its people can't be reseated or removed. A planner can't seat anyone at a promised desk either, or remove it, without first canceling the request.
- No two people have the same name, and no two desks the same label, whatever their case or the kind of spaces between their words.
- Removing a person frees their desk, and deletes their request, their offer, their decline and their account, and the requests that their finished moves kept. Those whom they manage need another manager first.
- A pasted list only adds, and one mistake stops all of it. A row that isn't blank needs a desk or a name, and one with a manager or an email address needs a name.
- A cell counts as a ditto mark even with spaces around it, or as a spreadsheet saves one, which is `""""`. So a quoted cell can't begin with the separator. It may end with one, as `"Lee,"` does.
- A manager is emailed about each new request, and in the same words about a pending one that they take over, or an approval that they have to give again. That may be on the change of manager, or on a later call-off. A person is emailed when theirs is decided, stranded by a refusal, released or called off, or needs a new sign-off. Someone who is disabled, or hasn't accepted their invitation, gets none of these.
- Nobody is emailed that they're stranded when a new request or offer does it, as by asking for the desk of someone who stands refused. Only their screens say so.
- After a pasted list's own entry, the history has each person's listing, seat and manager, in the same words as by hand. Lists that were pasted before it did so have only their count of rows.
- The history has each change of role, disabling, enabling and withdrawn invitation, with who did it and to whom. That includes a role that's given by an invitation. It leaves out teams, and edits to a desk's area or to whether it's temporary.
- Each person's emails are sent one at a time, in the order that things happened. One that the relay refuses, or that has failed for three days, is skipped.

### Undoing a finished move
- A finished move keeps its people's requests and their notes, which show nowhere. Its last step can be undone on its screen, with no time limit.
- That puts the step's person back where they were, or at no desk, and gives everyone in the move their request back, with its reason and its sign-off. The move is then like any released one, with the same number, day and steps. The history has the undo, and nobody is emailed.
- The sign-off comes back even if its person has a new manager. As in any released move, it only has to be given again after a call-off.
- What has happened since the move finished never gives way to an undo. The undo is refused, with the reason, while any of these is so:
  - Someone in the move has been removed, isn't at the desk that it took them to, or has another request or an offer. A turned-down request counts until they clear it.
  - A desk that the move took someone to is promised or offered to someone else.
  - The desk to go back to has been removed, is occupied, or is used by another unfinished move.
  - In a circle, that desk is promised or offered to anyone. In a chain, it's now kept as a temporary desk.
- An unreleased request or offer for the desk that a chain's last person left doesn't stop the undo. It stays, and its group waits until the move has finished again.
- An offer that someone in the move has declined since doesn't stop the undo, and the decline stays listed.
- A move that finished before its requests were kept can't be undone, and nor can one whose person has been removed. Its screen says why, and has no Undo.

### Offers
- A planner can offer a desk just when its person could ask for it, and has no open request or offer. That includes offering one to themselves. The desk then counts as promised in every rule.
- Until an offer is answered, its person can't ask for a desk, and their manager has nothing to decide. An earlier turn-down stays, with its notes, and nobody can reverse, change or clear it. To choose "Stay where I am", its person declines first.
- Any planner can withdraw an unanswered offer, which leaves everyone as they'd stand without it. An old screen can't answer or withdraw a different offer, even one for the same desk.
- Accepting makes an offer a pending request, which replaces any that was turned down. It counts as asked when it was offered, and a layout's offers count in the order of its rows.
- Declining frees the desk, and strands those who are then waiting behind that person, for as long as after "Stay where I am". A later offer only ends that once it's accepted. A decline isn't a turn-down.
- A decline is listed, with its reason, for its person, their manager and the planners, until that person's next offer or request.
- If a manager reverses a refusal after its person's decline, those whom the decline stranded stop being stranded. The decline stays listed.
- A group with an unanswered offer is "Awaiting answers", unless it's stranded or its desk is still taken. The board counts those offers when there are any, and leaves them out of the people asking and the sign-offs to come.
- A person is emailed when an offer is made to them or withdrawn, and their manager once it's accepted. A decline is emailed to the planner who offered, and to those whom it strands. A withdrawal is emailed once to each person who is stranded after it and wasn't before. The history has each offer, withdrawal and answer. No email or entry has anyone's reason.

### Layouts
- A layout has the headings Name and Desk, in either order, and no others. Names and labels match whatever their case or the spaces around and between their words, but "D 1" isn't "D1".
- A blank row is skipped, and so is one whose person already sits at that desk, or has an open request or offer for it.
- These are mistakes: an unknown or missing name or desk, a cell under no heading, an offer that isn't allowed, and a person or a desk in two rows, even skipped ones. That last is shown at the later row. All are shown at once, by line, and any one stops the layout.
- The preview warns of anyone who sits at an offered desk, and would still have no open request or offer. Saving is refused if the offers or their order would differ from the preview's, but not if only the warning would.
- The downloaded seating has a row for each person who has a desk. A cell that a spreadsheet would run or convert, such as `=A` or `007`, begins with `'`, which a layout ignores.
