# Notes

There are no open questions. README.md says who may do what, and what the words here mean.

## Rules that always hold
1. No step sends a person to a desk that is still occupied. Nobody has two desks, and no desk has two people.
2. Two people are never promised the same desk, whether it's asked for, offered or borrowed as a temporary one.
3. A group is released whole or not at all.
4. Nobody's move is released unless they asked for that very desk or accepted it themselves, and their manager then approved it.
5. Only your own manager can approve or refuse your request, and nobody is their own manager.
6. Nobody else undoes the cancellation of your request, or puts it back to pending, unless its approval was by a former manager.
7. A turn-down holds up only the moves that depend on it, and clearing it changes no group's standing.
8. Until a turn-down is forgotten, asking again for that desk, or being offered it, never holds up its occupant's ready group.
9. Only a planner releases a group, cancels a request, makes or withdraws an offer, or changes the lists of people and desks. Only an admin changes who manages someone who is already listed.
10. Released steps never change, and are done in order. The last one leaves everyone at the desk that they asked for.
11. Only a step's own person or a planner ticks it off or undoes it, and one press undoes one step.
12. Undoing a move's last tick and ticking it again leaves every seat and request as it was before the undo.
13. An undo never takes away a seat, a request or an offer that came after its move finished. It's refused instead.
14. Your reason for asking or declining, and the answer to a request, are seen only by you, your manager and the planners. No email or entry in the history has them.
15. The history is never rewritten. It shows every desk and manager that a planner gives someone, by hand or by pasting.
16. A seating list that's saved has each of its lines as one row, with nobody lost or merged.
17. A layout makes all of its offers or none, and changes nobody's seat or request.
18. A dialog or an old screen acts only on the request, offer, person, desk or move that it was opened for. A dialog that has closed stays closed until someone opens it.

## Other rules

### People and desks
- No two people have the same name, and no two desks the same label, whatever their case or the kind of spaces between their words.
- A planner can name a manager while adding or pasting a new person, and edit anyone's name and team. An edit of theirs that would change a manager is refused whole.
- Someone with no manager waits until an admin names one. Two people may be each other's.
- Removing a person frees their desk, and deletes their request, their offer, their decline and their account, and the requests that their finished moves kept. Those whom they manage need another manager first.
- Until a move has finished, its people can't be reseated or removed. A planner can't seat anyone at a promised desk either, or remove it, without first canceling the request.

### Requests and sign-offs
- A person has one request. Asking again replaces it, and needs a new sign-off.
- The first to ask holds a desk, until their request is turned down, withdrawn or carried out.
- Anyone can ask for an occupied desk. Its occupant keeps it unless they move by their own request.
- A manager can change their mind until the release. A refusal can be reversed only while its desk is still available.
- When someone gets a new manager, an approval that hasn't been released has to be given again. One that has been released, or that an undo brings back, only has to be given again after a call-off.
- "Stay where I am" clears a turned-down request, and deletes its reason and its answer.
- After a turn-down, its person can't ask for that desk again while the occupant is in a ready group, even after clearing the request or asking for another desk. They're told why before they ask. At any other time they may ask, and that includes once the group is released, even if its move is then called off.
- A turn-down is forgotten once that desk's occupant changes, even by a step that's then undone, or once a manager approves that person for that desk.

### Offers
- A planner can offer a desk just when its person could ask for it, and has no open request or offer. That includes offering one to themselves. The desk then counts as promised in every rule.
- Until an offer is answered, its person can't ask for a desk, and their manager has nothing to decide. An earlier turn-down stays, with its notes, and nobody can reverse, change or clear it.
- Any planner can withdraw an unanswered offer, which leaves everyone as they'd stand without it.
- Accepting makes an offer a pending request, which replaces any that was turned down. It counts as asked when it was offered, and a layout's offers count in the order of its rows.
- Declining frees the desk, and isn't a turn-down. The decline is listed, with its reason, for its person, their manager and the planners, until that person's next offer or request.

### Stranding
- A turned-down request strands whoever is behind its person. Once it's cleared, or after a decline, only those who were already waiting are stranded. Someone who asks for the desk afterward sees "Desk still taken".
- That lasts while the request that was waiting for the desk stays open, and its occupant sits there and has no open request again. So a new request, an accepted offer or a reversed refusal ends it. An unanswered offer only suspends it, as it does the stranding by a turned-down request.
- If someone both declines and clears a turn-down, the screens blame the decline.
- A manager sees the names of the ten nearest people whom a refusal would strand. The board shows them all.
- Releasing a stranded group fails with "This group is stranded.", whatever stranded it.

### Groups and moves
- A late request holds up a chain that was ready. If it's turned down, the chain is ready again.
- A group with an unanswered offer is "Awaiting answers", unless it's stranded or its desk is still taken. The board counts those offers when there are any, and leaves them out of the people asking and the sign-offs to come.
- A chain that needs a desk from another move waits until that move has finished.
- In a circle, whoever asked first waits at the temporary desk. The app prefers one that's kept for the purpose, then one in the area that they're moving to, and otherwise borrows any empty desk that isn't promised. If there's none, the circle waits.
- A temporary desk is only reserved by a release, so until then the board may show the same one for two circles. A release is stopped if its steps are no longer those that the planner saw.
- A moving day can't be one that has passed in every time zone. It doesn't stop a step from being ticked off earlier or later.
- A move can be called off while no step is done, and its number isn't used again.

### Undoing a step
- Only a move's latest step can be undone. That puts its person back where they were, or at no desk.
- A finished move keeps its people's requests and their notes, which show nowhere. Its last step can be undone on its screen, with no time limit. Everyone in it then has their request back, with its reason and its sign-off, and the move has the same number, day and steps.
- That undo is refused, with the reason, just while one of these is so:
  - Someone in the move isn't at the desk that it took them to, or has another request or an offer. A turned-down request counts until they clear it, and a declined offer doesn't count.
  - A desk that the move took someone to is promised or offered to someone else.
  - The desk to go back to has been removed, is occupied, or is used by another unfinished move.
  - In a circle, that desk is promised or offered to anyone. In a chain, it's now kept as a temporary desk.
  - Someone in the move has been removed, or it finished before the app kept its requests. Its screen then says why, and has no Undo.
- An unreleased request or offer for the desk that a chain's last person left outlasts the undo. Its group waits until the move has finished again.

### Seating lists
- A pasted list only adds, and one mistake stops all of it. A row that isn't blank needs a desk or a name, and one with a manager or an email address needs a name.
- A quoted cell that runs past the end of its line is a mistake. So is a ditto mark, which is a cell of only `"`, with or without spaces, or of `""""`. A quoted cell therefore can't begin with the separator.

### Layouts
- A layout has the headings Name and Desk, in either order, and no others. Names and labels match whatever their case or the spaces around and between their words, but "D 1" isn't "D1".
- Unlike a seating list, it may have blank cells above or beyond its headings, a space before a quoted cell, and a quoted cell that runs over several lines.
- A blank row is skipped, and so is one whose person already sits at that desk, or has an open request or offer for it.
- These are mistakes: an unknown or missing name or desk, a filled cell under no heading, an offer that isn't allowed, and a person or a desk in two rows, even skipped ones. That last is shown at the later row. All are shown at once, by line.
- The preview warns of anyone who sits at an offered desk, and would still have no open request or offer. Saving is refused if the offers or their order would differ from the preview's, but not if only the warning would.
- The downloaded seating has a row for each person who has a desk. A cell that a spreadsheet would run or convert, such as `=A` or `007`, begins with `'`, which a layout ignores.

### Emails
- A manager is emailed, in the same words, whenever a request comes to wait for them. It may be new, an accepted offer, a pending one that they take over, or an approval that has to be given again.
- A person is emailed when their request is decided, released or called off, or needs a new sign-off, and when an offer is made to them or withdrawn. A decline is emailed to the planner who offered. An undo is emailed to nobody.
- A turn-down or a decline tells everyone behind its person that they're stranded, even those who were already. A withdrawn offer tells only those who weren't before. A new request or offer that strands people tells none of them, and only their screens say so.
- Someone who is disabled, or hasn't accepted their invitation, gets none of these.
- Each person's emails are sent one at a time, in the order that things happened. One that the relay refuses, or that has failed for three days, is skipped.

### The history
- It has each offer, withdrawal, answer and undo. It has each change of role, even by an invitation, and each disabling, enabling and withdrawn invitation, with who did it and to whom.
- After a pasted list's own entry, it has each person's listing, seat and manager, in the same words as by hand.
- It leaves out teams, and edits to a desk's area or to whether it's temporary.

### Dialogs
- A dialog about a request or an offer closes once that has gone from its list or been replaced, even by one for the same desk. So does one for a release once its group has other requests, and "An offer for Bo" once Bo no longer holds that group up.
- A yes-or-no question may stay open instead, and its yes is then refused.

### Data from earlier releases
- In data from before turn-downs were remembered, each request that still stands turned down counts, against whoever has that desk at the upgrade. One that had been cleared or replaced by then doesn't.
