# Reviews

## 2027-01-08, at 8a13095

### Bugs, worst first

**1. Ditto marks in a pasted list lose a person and a desk, and seat someone at the wrong desk, with no warning.**
- Input: on "Paste a seating list", these rows, with tabs between the cells. Each `"` is a ditto mark, for "same as above".

      Desk	Area	Name
      E1	North	Di
      E2	"	Ed
      E3	"	Fay
      E4	South	Gus

- Right answer: four desks and four people, with Ed at E2 and Fay at E3, or else a mistake at line 3 and nothing saved. NOTES.md says that one mistake stops all of a list. Pasted rows aren't a CSV file, and the app takes other bare quotes as they're written, as in `"Bo" Lee`.
- What it did: it saved three desks and three people. Ed and E3 don't exist, and Fay sits at E2, in an area called "Ed E3". Two ditto marks under Team also lose a row: the second row's desk and name become the first person's team. In a long list, only the total would show it. Seen in Chromium and by a direct call.

**2. A dialog for withdrawing one offer comes back by itself for a later offer, and withdraws that.**
- Input: Cy has an offer of D5. On Offers, Pat presses Withdraw and doesn't confirm. Cy declines, and Pat's dialog goes. With that screen still open, another planner offers Cy a desk, D5 or any other.
- Right answer: the new offer is listed, and no dialog opens. Pat never chose it, and NOTES.md says "An old screen can't answer or withdraw a different offer, even one for the same desk."
- What it did: "Withdraw the offer of D5 to Cy?" opened unasked, in the same words as before. "Withdraw it" then withdrew the new offer, with no word that it was a different one. Seen in Chromium.

**3. The largest layout that's tested can be offered, accepted and approved, but not released.** Few offices would get near this.
- Input: 6,000 people with 60-character names, as in test/large_layout.py, whose manager has a 40-character name. One layout moves each up a desk. Everyone accepts, and is approved.
- Right answer: the chain is released, since SPEC.md has the planner release each fully approved group, and no limit on a group's size is given.
- What it did: the release was refused with 413, "the request is too large". With names of about 23 characters, the same chain was released in 2.5 seconds.

### For the owner to decide
These are gaps that README.md or NOTES.md names, or that follow from their rules. I saw each one.
- **An undo can get around a refusal.** Ann moved to D4 and Bo from D2 to D1. Bo asked for D2 back, and Mia refused. He cleared that, pressed Undo, and was at D2. Cy's ready move to D2 then had to wait, and Ann was in a released move again, so she couldn't ask for a desk. Nobody was emailed, and there's no time limit. Pat can tick the step again, but Bo can undo it again.
- **Others can block the undo of a mistaken tick.** Max only has to ask for a desk that the move filled, though a planner can cancel that. If someone in the move has a turned-down request, a planner can't clear it, so canceling that person's later request doesn't free the undo.
- **A refused person can keep holding up a ready swap.** D4 was the only empty desk. Each time that Cy asked for it, Ann and Bo's swap went from ready to "Needs a temporary desk". Cy could ask again straight after a refusal, since only turn-downs for occupied desks are remembered. A desk that's kept as temporary would prevent it.
- **A refused person can hold up a move that's called off.** Cy was refused for Bo's desk, and asked again once Bo's move was released. After a call-off, Bo's group needed Cy's sign-off.
- **An undo brings back a former manager's sign-off.** The new manager can't refuse the move unless a planner calls it off.
- **A planner can get around a manager,** in each of the three ways in README.md. A planner can also withdraw a manager's unaccepted invitation, and send it to an address of their own. The history then shows the planner's approvals under the manager's name, and only the invitation gives it away.

### What else I tried, and found nothing in
All of it was on the built server, with a mail relay on the loopback address.
- 15,000 random turns by five people, with offers, reseating, changes of manager, removed desks, four callers on one step at once, and 17 kills. There was no 500. Every ready group was released, and every next step accepted. A refused undo changed nothing, an undo and a tick restored everything, and no reason reached an email or the history.
- A visitor and an employee on the planners' queries, and a planner on an admin's account and invitation.
- Lists and layouts with tabs, semicolons, blank lines, nicknames, `007`, `=A` and repeated addresses, and a download pasted back. Moving days from yesterday to beyond the year 9999.
- In Chromium: double clicks on Undo, Mark done and Approve, a phone's width, bad addresses, and refusing, releasing and emptying a desk while it changed.
- A mailbox that answers 450, 452 or 550 held up nobody else's mail. After a 450 and a kill, its own came in order.
- A chain of 6,000 was ticked off at about 0.05 seconds a step, and its last step undone in 0.23 seconds.

I didn't try damaged data folders, or older releases' data beyond reading its tests.

## 2027-01-08, at b4437b0

A second review, which looked where the first didn't. The code is unchanged, so that review's three bugs still stand.

### Bugs, worst first

**1. Two dialogs on Groups turn to a request or a person that the planner never chose.** This is like the first review's bug 2, on another screen.
- Input: Ann is approved for D4, and Bo has asked for her D1. Pat chooses "Cancel Bo's request", and doesn't confirm. Bo withdraws, and Pat's dialog goes. With that screen still open, Bo asks for D1 again.
- Another input: Ann has asked for Bo's D2. Pat presses "Offer Bo a desk". While that's open, Ann asks for Cy's D3 instead.
- Right answer: no dialog opens for Bo's new request. The offer's dialog stays about Bo, or closes. Elsewhere, as with "Is D4 empty?", the page closes the question and says that it has changed.
- What it did: "Cancel Bo's request for D1?" opened unasked, and one press canceled the new request, which a manager can't reverse. It also came back when Bo rejoined that group by asking for another desk. "An offer for Bo" became "An offer for Cy" with no other word, and Pat's choice of D4 was then offered to Cy. Seen in Chromium.

**2. A circle of four or more is drawn with its closing arrow leaving the wrong person.**
- Input: Ann, Bo, Cy and Di sit at D1 to D4, and ask for D2, D3, D4 and D1. Open Groups in a window that's 1,280 or 1,920 pixels wide.
- Right answer: the cards are Bo, Cy, Di and Ann, so the arrow back to D2 leaves Ann's, which is the last. The drawing is of who wants whose desk.
- What it did: the arrow left Di's card, so it drew a circle of three, with Di wanting two desks and Ann none. It's the same length in circles of 5, 6, 7 and 40, and never reaches the last card. Its caption and the steps are right.
- In the same drawing, a label that wraps is printed over the person's name. `NORTH-101` did that in a circle of seven.

**3. In the first release's data, a name or a label with odd spaces can be listed twice, and isn't found as a manager.**
- Input: with the server built at 3eabd73, paste a row whose name is `Mia  Roe`, with two spaces, and whose desk is `N 1`, with a no-break space. Upgrade. Then paste `Zed` with `Mia  Roe` as his manager, and paste the first row again.
- Right answer: Mia manages Zed, and the repeated row is refused, as the first release refused it. NOTES.md says that no two people have the same name, and no two desks the same label, whatever the kind of spaces. It also says that a layout matches names whatever their spaces.
- What it did: Zed was refused with "Nobody is called Mia Roe", and so was a layout's row for `Mia Roe`. The repeated row was saved, which made a second Mia Roe at a second N 1. The layout's preview then chose the copy.

**4. A repeated row of headings in a seating list becomes a person and a desk, with no warning.**
- Input: two floors' lists, pasted one under the other, with tabs between the cells.

      Desk	Area	Name
      E1	North	Di
      Desk	Area	Name
      F1	South	Ed

- Right answer: two desks and two people, or else a mistake at line 3 and nothing saved.
- What it did: "Added 3 desks and 3 people." Someone called Name sits at a desk called Desk, in an area called Area. Seen in Chromium and by a direct call.

**5. Someone who is stranded when an offer is withdrawn is never emailed.**
- Input: Mia refuses Ann's request for D4, and Pat offers Ann D5. Bo asks for Ann's D1, and is approved, so their group is "Awaiting answers". Pat withdraws the offer.
- Right answer: Bo is emailed, since NOTES.md says that a person is when their request is "stranded by a refusal". He would be if Ann had declined.
- What it did: his screen changed to "Ann's move was turned down, so D1 stays taken. That strands Bo." Only Ann was emailed, so his last news is of his approval.

### For the owner to decide
I saw each of these.
- **A pasted list hides from the history who was seated where, and under whom.** README.md says that the history would show a planner getting around a manager. Mia refused Ann for D4. Pat removed Ann and D4, and pasted a row that put Ann at D4, with Pat as her manager. The history has the removals, Ann's invitation and "Pat pasted a list of 1 row", but neither her desk nor her manager.
- **A planner can shut a manager out.** Pat disabled Mia, who then couldn't take back an approval. A request that came meanwhile said "Waiting for Mia", with no sign that she was disabled. She wasn't emailed about it, even once she was enabled.
- **A desk can be relabeled in the middle of a released move.** Pat changed D4 to Z9, in the area Basement. Ann's step then led to Z9, on the same sign-off, and nobody was emailed. The history has the label, and not the area.
- **Invisible characters get past the rule against two people with one name.** `Ann` was listed again with a zero-width space, a left-to-right mark or a soft hyphen, which can come with copied text.
- **A list with only a Name column can't have "Lee, Gus" in it,** unless that's put in quotes. It's refused with "There are more cells than headings."

### What else I tried, and found nothing in
- Data from four earlier releases, built at 3eabd73, 37e5778, 588dab7 and c5035fc. Forty offices made about 8,000 random changes between them, before and after upgrades, some of which followed a kill. Each upgrade kept the seats, groups, moves, notes and history. Every ready group was then released, and every next step accepted. The first release refused to open newer data, and left it usable.
- Each of the store's files deleted, emptied, cut short or with a bit flipped, after a kill and after a clean stop. The server opened with everything, or refused to start. The exception was a journal cut short after a kill, which lost its last change and logged that. A second server on the same folder was refused, and a linked folder worked.
- Accounts: links after a withdrawal or a disabling, odd addresses, and two admins demoting or disabling each other at once, 30 times. ADMIN_EMAIL didn't bring back a removed admin, or promote an employee.
- In Chromium: a demotion or a disabling with a tab open, someone else signing in there, and Back after signing out. Also a tick while the server was down, Enter pressed twice, clearing a manager, the longest reason, printing, odd pages of the history, and time zones from UTC-11 to UTC+14.
- 3,000 people with accounts in 1,500 areas, as one circle and as 1,500 swaps, from a layout through to release. No screen took over six seconds to draw.
- In a scene, a mail relay that's down or never answers for over three days. The later news still came, in order.

I didn't try `stet run`, a release for deployment, backups, a proxy, or a relay that needs TLS or a login.
