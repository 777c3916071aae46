# Office Move Sign-Offs

This is a web app for planning an office move, in which one person's new desk is often someone else's old one. Employees ask for desks, and their managers approve or refuse. The app links the requests into *groups*, which are chains, swaps and circles. When a whole group is approved, a planner releases it as numbered steps, and people tick those off as they move. No step sends anyone to a desk that's still occupied.

A planner can also offer someone a desk, or paste a whole *layout* of offers, which each person accepts or declines. A *turn-down* is a manager's refusal of a request, or a planner's cancellation of one. If someone is turned down or declines an offer, those who were waiting for their desk are *stranded*, and the app shows who they are.

## Try it: two people swap desks
You need Stet, and Node 22.15 or later. Start the app from this folder. It saves in data/, and the office is empty the first time.

    ADMIN_EMAIL=you@example.com ADMIN_PASSWORD=a-long-password stet run

One browser is enough. To become someone else, choose **Sign out** in the menu under your name, and sign in as them.

1. Open http://127.0.0.1:8080, and sign in with that address and password.
2. Press **Paste a seating list**, paste these rows, and press **Add them all**.

   ```
   Desk,Area,Name,Manager,Email
   D1,North,Ann,Mia,ann@example.com
   D2,North,Bo,Mia,bo@example.com
   D3,North,Mia,,mia@example.com
   D4,North
   ```

3. That invites Ann, Bo and Mia. No mail is set up, so the terminal prints each invitation, with a link that begins `http://127.0.0.1:8080/reset#`. To accept one, open its link, type a password of at least 8 characters, and press **Set password** and then **Sign in with it**. Do that for all three.
4. As ann@example.com, press **Choose a desk**, pick D2, and press **Ask for D2**.
5. As bo@example.com, press **Swap for D1**, and then **Ask for D1**.
6. As mia@example.com, open **Sign-offs**, and press **Approve** on both requests.
7. As you@example.com, open **Groups**, where the swap is ready. Press **Release**, and then **Release 3 steps**. A swap needs a temporary desk, and this one borrows D4.
8. Each person's steps are on **My move**, and they press **Mark done** in turn. Ann goes to D4, Bo goes to D1, and Ann goes to D2.

After that last tick, Ann's screen says "You sit at D2."

## Who may do what
People join by invitation, and a visitor sees only the sign-in form.
- **An employee** sees the floor plan, who has asked for or been offered which desk, how each request stands, and the released steps. They ask for a desk, change or withdraw their request, answer their offer, and tick off or undo their own steps.
- **A manager** is an employee who has been named as someone's manager. They also approve or refuse that person's requests.
- **A planner** also lists the desks and the people, invites employees, makes and withdraws offers, and downloads the seating. They cancel requests, release groups, tick off or undo anyone's step, and call moves off. They see email addresses and the history.
- **An admin** is a planner who also gives out roles, and changes who manages someone. Any admin can demote or disable another.

Planners are trusted. One could get around a manager by seating someone directly, by listing them again under another manager, or by inviting a manager who has no account at an address of their own. The history would show it.

NOTES.md has the rules in full.

## Known limits
- If a seating list repeats its row of headings, that row is listed as a person and a desk.
- A list that has only a Name column needs quotes around a name with a comma, such as `"Lee, Gus"`.
- An invisible character can let a name be listed twice. So can odd spaces in the first release's data.
- An undo can take someone back to a desk that they've since been refused.
- Nothing tells those who are waiting for a sign-off that their manager is disabled.
- A group of thousands of people with very long names can't be released.

## What's proved, and what's only tested
A proof covers every input, while a test covers the cases that it tries. To run them all, use `stet prove --thorough` and then `stet test --thorough --scripts`, whose scripts need Python 3.9 or later.

### Proved of every change
These hold for every change that the app can make, including any that's added later.
- Nobody has two desks, and nobody is put at a desk where someone else is sitting.
- No desk is promised or offered to two people at once.
- Each step of a released move finds its new desk empty when its turn comes, and the last step leaves everyone at the desk that they asked for.
- A group is released whole or not at all.
- Nobody's move is released unless their manager has approved that very desk.
- Only your manager approves or refuses your request, and nobody is their own manager.
- Only you can ask for a desk in your name, or accept or decline your offer.
- Nobody else can reopen your request after a cancellation.
- While your turn-down for a desk is remembered and its occupant's group is ready, you can't ask for that desk or be offered it.
- Only a planner makes or withdraws an offer, cancels a request, releases or calls off a move, or changes the lists of people and desks.
- Only an admin changes who manages someone who is already listed.
- Released steps never change. They're ticked off or undone one at a time, by their own person or a planner.
- The history is never rewritten.

### Proved of the groups
- Everyone who has an offer, or an open request that hasn't been released, is in exactly one group, and no chain or circle is split.
- A group is ready exactly when everyone in it is approved by their current manager, and its first step has an empty desk to go to.
- Any other group is said to be stranded, or to be waiting, for the right reason.
- A turn-down strands those whose moves depend on it. Everyone else who was ready stays ready.
- Clearing a turned-down request changes no group's standing.

### Proved of offers and undoing
- Withdrawing an offer frees its desk, and changes no seat and nobody else's request.
- Declining an offer frees its desk, and strands whoever wants the decliner's desk.
- Saving a layout's list of offers makes every one of them, and changes no seat.
- An undo takes back only the latest step. If the move had finished, its people get their approved requests back.
- Ticking that step again leaves every seat and request as it was before the undo.

### Proved of privacy
Someone's reason for asking or declining, and the answer to their request, are for them, their manager and the planners. No reply to anyone else depends on those, for each query that src/privacy.stet lists. Today that's every query that an employee may call.

### Where the proofs stop
- They show that nothing wrong is saved, and not that a valid call is accepted. They're about calls that return, and say nothing of how long one takes.
- They trust Stet's store and sign-in, and take each account's role and owner as given.
- They start from data that keeps the rules, as an empty office does. So a new release checks the data that it finds, and won't start if that's unsound.
- An undo's desk is only known to be empty because that's checked on every call.

### Only tested
- The server accepts and refuses the right calls. Six people, two managers and a planner act at random, and it has to agree with a plain model.
- Turn-downs and strandings are forgotten when they should be.
- The right person goes first in a circle, by way of the right desk, and a manager is shown whom a refusal would strand.
- Pasted lists and layouts are read, previewed and downloaded correctly, and a layout saves the offers that were previewed.
- The right emails are sent, in order, and the right entries go in the history.
- No change gives away a private reason, in its reply, an email or the history. A reason comes back after an undo or a withdrawn offer.
- Each query is only answered for those who may call it, and a planner can't give out roles or take over an account that's in use.
- The screens, drawings and dialogs show the right things, and an old screen can't act on something that has changed.
- Data from three earlier releases opens.

The tests include races, lost replies, crashes and a mail relay that fails. The largest office that they try has 6,000 desks, and a layout of as many offers. At that size, the floor plan takes about four seconds to draw.

## Reading the code
The server is in src/, and the page is in site/src/. While you work on them, `stet run --watch` serves the app at http://127.0.0.1:8081, and follows your changes.

| For | Read, in src/ |
|-|-|
| What's saved | state.stet. Its lookups, its words for claims and its upgrades are in state/. |
| The rules for every change | state/rule_list.stet lists them, and rules.stet spells them out. |
| Who may do what | access.stet |
| Asking and deciding | requests.stet and sign_offs.stet. obstacles.stet says why a desk is refused, and turn_downs.stet remembers who was turned down. |
| Offers | offers.stet, declines.stet and layouts.stet |
| Groups | planning.stet works them out, with the plain functions in linking.stet, steps.stet and standing.stet. stranding.stet notes who is stranded, and emails them. |
| Moves | moves.stet releases them, and progress.stet ticks and undoes their steps. past_requests.stet keeps what a finished move needs for an undo. |
| Pasting | pasted_rows.stet reads the rows, for the seating lists in spreadsheet.stet and for layouts. |
| Proofs | planning_spec.stet says what a right plan is, and soundness.stet what sound data is, which start_check.stet checks at a start. refusals.stet, privacy.stet and proofs/ have the longer proofs. |
| Tests | Most are beside their code, and play in the small office in office.tests. model_comparison.tests compares the server with model.tests, and readme.tests plays the example above. |

The page uses Stet's look, data tables, dialogs, menus, tabs, toasts, comboboxes and icons. It leaves out extra/zoomable, since the floor plan is a grid that wraps and not a picture; extra/sortable, since the order of steps is worked out and mustn't be changed; and uploads, since rows are pasted straight from a spreadsheet.

## Putting it online
Stet's pages are experimental, and `stet doc KNOWN.pages` lists their known bugs.

For a hosting service, run `stet release --verify --target x86_64-linux-gnu` and then `stet deploy docker`, which adds a Dockerfile and out/backup. Ship everything in out/, and give it these settings. `stet doc DEPLOY BACKUPS` has the rest.
- HOST=0.0.0.0 serves other machines, and PORT is 8080 by default. HOSTS lists the names that people call it by, separated by commas, such as notes.example.com or a router's nas.lan or nas.fritz.box. The server refuses any other, apart from an address or a local name such as localhost.
- STET_BEHIND_PROXY=https says that a proxy in front of it handles TLS. With no proxy, as on a local network, set it to `none`. Passwords and cookies then travel unencrypted.
- DATA is the folder that it saves in, which has to be on a disk that lasts. After the first start, set DATA_THERE=1, so that it won't start empty if that disk is missing. Back it up with `out/backup --from FOLDER --to NEW_FOLDER`, and never with cp. Do that before you upgrade, since an earlier release refuses the data that a later one has converted.
- ADMIN_EMAIL and ADMIN_PASSWORD add an admin. Use an address that's yours, since its mail can reset the password. If no admin can sign in, a new address adds another.
- SMTP is the mail relay's HOST:PORT, and SMTP_LOGIN is user:password@HOST if it needs a login. MAIL_FROM is the sender's address, and SITE_URL is where a mail's links lead.
