# Office Move Sign-Offs

A desk move planner. Employees pick a desk on the floor plan, and their managers approve or refuse. The app links the requests into chains, swaps and circles, finds a temporary desk for each circle, and shows who a refusal has stranded. A planner can also offer someone a desk, or paste a whole layout of offers, which each person accepts or declines. A planner releases each fully approved group as numbered steps, which people tick off as they move. The latest tick can be undone, even if it finished the move.

    ADMIN_EMAIL=you@example.com ADMIN_PASSWORD=a-long-password stet run --watch

Open http://127.0.0.1:8081, sign in, and paste a seating list. Everyone else joins by invitation, and `stet run` prints the mail that it would send. That and the tests need Node 22.15 or later, and four test scripts need Python 3.9 or later.

Each line of a seating list is one row, so a quoted cell can't run past the end of its line. Nor can a cell be only a `"`, as a ditto mark is. Either is a mistake at that line, and nothing is saved.

NOTES.md has the rules, and who may do what. Only an admin changes the manager of someone who is already listed. But planners are trusted with invitations, removals and corrections of who sits where. So a planner could still get around a manager, by seating someone directly, by listing them again under another manager, or by inviting a manager who has no account at an address of their own. The history would show it. Admins are trusted with everything, and any admin can demote or disable another.

## What's proved, and what's tested
To check it all, run `stet prove --thorough` and `stet test --thorough --scripts`. Below, a turn-down is a manager's refusal or a planner's cancellation.

**Proved for every mutation,** including any that's added later. Each is also checked on every change, and a change that broke one would save nothing.
- Every step that's left in a released move finds its person where it says, and their new desk empty. The last one leaves everyone at the desk that they asked for.
- A group is released whole: if one person who is waiting wants the desk of another, a move has both of them or neither.
- No two open requests or offers are for the same desk. A released circle's temporary desk is promised or offered to nobody, and serves one move at a time.
- Nobody has two desks, and no change puts a person at a desk where someone else was sitting. For undoing a step, that's because the desk is checked on every call.
- Everyone in a released move has a request for that very desk, approved by whoever was their manager when it was released.
- An offer only becomes a request when its person accepts it, and that request is pending. So nobody is released on an offer that they didn't accept, or that their manager didn't then approve.
- Only a planner makes or withdraws an offer, and nobody declines in your name. If you had a turned-down request before the offer, it keeps its desk, time and decision unless you accept. Keeping its notes is only tested.
- Only your own manager approves or refuses, and nobody is their own manager. Nobody asks for a desk in your name, or deletes your request unless you're removed or in a released move. An undo can only bring back the very request that your move kept when it finished, and never over a later request or offer.
- Nobody else reopens your request after a cancellation, or puts it back to pending after a decision. The exception is an approval by someone who is no longer your manager.
- If you're turned down for an occupied desk, you can't ask for it again, or be offered it, while its occupant's group is ready. That lasts until the occupant changes, your manager approves you for that desk, or you're removed. That it ends then, and that you may ask at any other time, is only tested. It doesn't cover an empty desk, even one that a ready circle needs as its temporary desk.
- Only an admin changes who manages someone who is already listed.
- Only a planner cancels a request, releases or calls off a move, changes the list of people, or adds, edits or removes a desk. Anyone else changes who sits where only by their own step.
- Released steps never change, and are done or undone one at a time, by their own person or a planner. The history is never rewritten.

These proofs start from data that already keeps the rules about desks and moves, as an empty office does. So a new release tests the data that it finds, and won't start if it doesn't.

**Proved of the groups** that are worked out for the board and for a release:
- Everyone with an offer, or an open request that hasn't been released, is in exactly one group, and no chain or circle is split.
- A group is ready exactly when everyone in it is signed off, and its first person has an empty desk to go to. For a circle, that's any empty desk that isn't promised or used by another move. Its steps then take everyone where they asked to go, and never to an occupied desk.
- Whether a chain is stranded depends only on whoever sits at the desk that its first person wants. It's stranded if they've been turned down. If they have no request, it's stranded only while the app remembers that they cleared a turn-down, or declined an offer, as it waited.
- Any other group is said to wait for the right thing: a desk that's still taken, an answer to an offer, a sign-off, a temporary desk or another move.
- A refusal or a cancellation strands those behind that person in a chain, or the rest of a circle. Everyone else who was ready still is, and no released move changes.
- Clearing a turned-down request changes no group's standing.

Turning those groups into the board's names and pictures is only tested. So are how long a cleared turn-down or a decline goes on stranding people, who goes first in a circle and which spare desk it gets, and the list of dependents that a manager sees and that's emailed about a refusal or a decline. After a withdrawn offer, the list of who is stranded is proved to match the groups, but emailing the newly stranded is only tested.

**Proved of offers and layouts:**
- Withdrawing an offer frees its desk, and changes nobody else's request or offer, and no seat.
- A decline frees the desk, strands whoever then wants its person's desk, and isn't remembered as a turn-down.
- Given a layout's list of offers, the app makes every one, and changes no seat and nobody else's request. If one fails, the store saves none. Getting that list from the pasted rows, and its being the one that was previewed, are only tested. So are the mistakes, the warning and the download.

**Proved of an undo:**
- It takes back just the step that was named, which was its move's latest. That person is back where they were, or at no desk, and nobody else changes desks.
- If the move had finished, everyone in it has the request that it kept, with its sign-off, and no other request or offer changes. The rules above then hold of it as of any released move.
- Ticking that step again leaves every seat and request as it was before the undo.

The rest of undoing is only tested: the reasons come back, the move keeps its day, the second tick is accepted, an undo is refused only when NOTES.md says so, and a finished move's requests show nowhere.

**Proved of the notes on a request, and the reason for a decline:** no query's reply or refusal depends on them, unless the caller is their person, that person's manager or a planner. That includes the notes that finished moves keep. It covers the queries listed in src/privacy.stet, which are all that an employee may call today. A new one can't look inside the notes, though it could count them. That no mutation gives them away, or copies them into an email or the history, is only tested. Nothing covers how long a reply takes.

**Where all the proofs stop:** they're about calls that return, and they trust Stet's store and sign-in. They also take each account's role, and whose account it is, as given. So it's only tested that a planner can't give out roles, or take over the account of a manager who has accepted their invitation.

Nor do the proofs say that a valid call is accepted. For that, src/model_comparison.tests has six people, two managers and a planner act at random, and expects the server to accept and refuse just what a plain model does.

**Only tested:** the screens, that a dialog keeps to what it was opened for, the drawing of a circle at sizes from 2 to 40, the emails and their order, that an old screen can't release other steps, answer another offer or change another account, what a pasted list adds and that each of its lines is one row, what goes in the history, that turn-downs in older data are counted, and who may call each query. The tests include races, old screens, lost replies, crashes, a mail relay that fails, two earlier releases' data, and an office of 6,000 desks and a layout of as many offers on the built server. No test releases a group that large, and with very long names its release is refused. The page was only tried by hand at that size, where the floor plan takes about four seconds to draw. The pastes that make the most history, 75,000 to 100,000 entries, took about a second. Undoing was timed by hand on a finished chain of 1,700 people, and took 0.06 seconds.

## Reading the code
- src/state.stet has the saved data and lists its rules, which src/rules.stet spells out. src/access.stet says who may do what.
- src/linking.stet, steps.stet and standing.stet are the planning, as plain functions. src/planning.stet applies them to the saved data. src/turn_downs.stet remembers who was refused or canceled for which desk.
- src/offers.stet makes and answers offers, src/layouts.stet makes many at once, and src/declines.stet lists the declined ones. An unanswered offer is saved in the place of its person's request, and holds any earlier one that was turned down. `Request.own` gives that back.
- src/progress.stet ticks steps off and undoes them. src/past_requests.stet keeps a finished move's requests, checks that nothing is in the way of an undo, and gives them back.
- src/planning_spec.stet says what a right plan is, and src/soundness.stet what the saved rows always satisfy. src/refusals.stet proves what turning a request down and clearing it do, privacy.stet that its notes and a decline's reason stay private, and src/proofs/ has the lemmas.
- Most other files in src/ export what the screens in site/src/ call. Each has its tests beside it.
- site/src/subjects.stet ties a dialog to the request, offer or group that it was opened for. src/dialogs.tests changes the office under open dialogs, and src/diagram.tests measures the drawings in Chromium.

The page uses Stet's look, data tables, dialogs, menus, tabs, toasts, comboboxes and icons. It leaves out extra/zoomable, since the floor plan is a grid that wraps and not a picture; extra/sortable, since the order of steps is worked out and mustn't be changed; and uploads, since rows are pasted straight from a spreadsheet.

## Putting it online
Stet's pages are experimental, and `stet doc KNOWN.pages` lists their known bugs.

For a hosting service, run `stet release --verify --target x86_64-linux-gnu` and then `stet deploy docker`, which adds a Dockerfile and out/backup. Ship everything in out/, and give it these settings. `stet doc DEPLOY BACKUPS` has the rest.
- HOST=0.0.0.0 serves other machines, and PORT is 8080 by default. HOSTS lists the names that people call it by, separated by commas, such as notes.example.com or a router's nas.lan or nas.fritz.box. The server refuses any other, apart from an address or a local name such as localhost.
- STET_BEHIND_PROXY=https says that a proxy in front of it handles TLS. With no proxy, as on a local network, set it to `none`. Passwords and cookies then travel unencrypted.
- DATA is the folder that it saves in, which has to be on a disk that lasts. After the first start, set DATA_THERE=1, so that it won't start empty if that disk is missing. Back it up with `out/backup --from FOLDER --to NEW_FOLDER`, and never with cp.
- ADMIN_EMAIL and ADMIN_PASSWORD add an admin. Use an address that's yours, since its mail can reset the password. If no admin can sign in, a new address adds another.
- SMTP is the mail relay's HOST:PORT, and SMTP_LOGIN is user:password@HOST if it needs a login. MAIL_FROM is the sender's address, and SITE_URL is where a mail's links lead.
