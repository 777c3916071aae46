# Reviews

## 2027-01-08, at 8a13095

### Bugs, worst first

**1. Ditto marks in a pasted list lose a person and a desk, and seat someone at the wrong desk, with no warning.**
- Input: on "Paste a seating list", these rows, with tabs between the cells. Each `"` is a ditto mark, for "same as above".

      Desk	Area	Name
      E1	North	Di
      E2	"	Ed
      E3	"	Fay
      E4	South	Gus

- Right answer: four desks and four people, with Ed at E2 and Fay at E3, or else a mistake at line 3 and nothing saved. NOTES.md says that one mistake stops all of a list. Pasted rows aren't a CSV file, and the app takes other bare quotes as they're written, as in `"Bo" Lee`.
- What it did: it saved three desks and three people. Ed and E3 don't exist, and Fay sits at E2, in an area called "Ed E3". Two ditto marks under Team also lose a row: the second row's desk and name become the first person's team. In a long list, only the total would show it. Seen in Chromium and by a direct call.

**2. A dialog for withdrawing one offer comes back by itself for a later offer, and withdraws that.**
- Input: Cy has an offer of D5. On Offers, Pat presses Withdraw and doesn't confirm. Cy declines, and Pat's dialog goes. With that screen still open, another planner offers Cy a desk, D5 or any other.
- Right answer: the new offer is listed, and no dialog opens. Pat never chose it, and NOTES.md says "An old screen can't answer or withdraw a different offer, even one for the same desk."
- What it did: "Withdraw the offer of D5 to Cy?" opened unasked, in the same words as before. "Withdraw it" then withdrew the new offer, with no word that it was a different one. Seen in Chromium.

**3. The largest layout that's tested can be offered, accepted and approved, but not released.** Few offices would get near this.
- Input: 6,000 people with 60-character names, as in test/large_layout.py, whose manager has a 40-character name. One layout moves each up a desk. Everyone accepts, and is approved.
- Right answer: the chain is released, since SPEC.md has the planner release each fully approved group, and no limit on a group's size is given.
- What it did: the release was refused with 413, "the request is too large". With names of about 23 characters, the same chain was released in 2.5 seconds.

### For the owner to decide
These are gaps that README.md or NOTES.md names, or that follow from their rules. I saw each one.
- **An undo can get around a refusal.** Ann moved to D4 and Bo from D2 to D1. Bo asked for D2 back, and Mia refused. He cleared that, pressed Undo, and was at D2. Cy's ready move to D2 then had to wait, and Ann was in a released move again, so she couldn't ask for a desk. Nobody was emailed, and there's no time limit. Pat can tick the step again, but Bo can undo it again.
- **Others can block the undo of a mistaken tick.** Max only has to ask for a desk that the move filled, though a planner can cancel that. If someone in the move has a turned-down request, a planner can't clear it, so canceling that person's later request doesn't free the undo.
- **A refused person can keep holding up a ready swap.** D4 was the only empty desk. Each time that Cy asked for it, Ann and Bo's swap went from ready to "Needs a temporary desk". Cy could ask again straight after a refusal, since only turn-downs for occupied desks are remembered. A desk that's kept as temporary would prevent it.
- **A refused person can hold up a move that's called off.** Cy was refused for Bo's desk, and asked again once Bo's move was released. After a call-off, Bo's group needed Cy's sign-off.
- **An undo brings back a former manager's sign-off.** The new manager can't refuse the move unless a planner calls it off.
- **A planner can get around a manager,** in each of the three ways in README.md. A planner can also withdraw a manager's unaccepted invitation, and send it to an address of their own. The history then shows the planner's approvals under the manager's name, and only the invitation gives it away.

### What else I tried, and found nothing in
All of it was on the built server, with a mail relay on the loopback address.
- 15,000 random turns by five people, with offers, reseating, changes of manager, removed desks, four callers on one step at once, and 17 kills. There was no 500. Every ready group was released, and every next step accepted. A refused undo changed nothing, an undo and a tick restored everything, and no reason reached an email or the history.
- A visitor and an employee on the planners' queries, and a planner on an admin's account and invitation.
- Lists and layouts with tabs, semicolons, blank lines, nicknames, `007`, `=A` and repeated addresses, and a download pasted back. Moving days from yesterday to beyond the year 9999.
- In Chromium: double clicks on Undo, Mark done and Approve, a phone's width, bad addresses, and refusing, releasing and emptying a desk while it changed.
- A mailbox that answers 450, 452 or 550 held up nobody else's mail. After a 450 and a kill, its own came in order.
- A chain of 6,000 was ticked off at about 0.05 seconds a step, and its last step undone in 0.23 seconds.

I didn't try damaged data folders, or older releases' data beyond reading its tests.
