# Office Move Sign-Offs

A desk move planner. Employees pick a desk on the floor plan, and their managers approve or refuse. The app links the requests into chains, swaps and circles, finds a temporary desk for each circle, and shows who a refusal has stranded. A planner releases each fully approved group as numbered steps, which people tick off as they move.

    ADMIN_EMAIL=you@example.com ADMIN_PASSWORD=a-long-password stet run --watch

Open http://127.0.0.1:8081, sign in, and paste a seating list. Everyone else joins by invitation, and `stet run` prints the mail that it would send. That and the tests need Node 22.15 or later, and one test script needs Python 3.9 or later.

NOTES.md has the rules, and who may do what. Planners are trusted with the lists and the invitations, and any admin can demote or disable another.

## What's proved, and what's tested
To check it all, run `stet prove --thorough` and `stet test --thorough --scripts`.

**Proved for every mutation,** and also checked on every change:
- No two open requests are for the same desk.
- No change puts a person at a desk where someone else was sitting. For a step, that's because the desk is checked on every call.
- Everyone in a released move has a request that their manager at the time had approved.
- Only your own manager approves or refuses, nobody is their own manager, and nobody asks for a desk in your name.
- Only a planner releases or calls off a move, changes the list of people, or adds, edits or removes a desk.
- Released steps never change and are done one at a time, and the history is never rewritten.

**Proved of the planning:**
- A ready group's first step goes to an empty desk, and each later step goes to the desk that the one before it leaves.
- A group is marked as stranded exactly when the person at the desk at its front has been turned down. That the right people are in each group is only tested.

**Proved of the notes on a request:** one function reads them, and only for their person, that person's manager or a planner. That no reply gives them away otherwise is only tested.

**Checked on every change, but not proved.** A change that breaks one of these saves nothing.
- A group is released whole.
- All the steps that are left can be done, and they lead to the desks that were approved.
- A temporary desk is promised to nobody, and serves one move at a time.
- Nobody has two desks, withdraws someone else's request, or changes desks except by their own step or a planner's hand.

**Only tested:** the screens, the emails, pasting a list, what goes in the history, and who may call each query. The tests include races, old screens, lost replies, crashes, random orders of events, and an office of 6,000 desks on the built server. The page hasn't been tried at that size.

## Reading the code
- src/state.stet has the saved data and lists its rules, which src/rules.stet spells out. src/access.stet says who may do what.
- src/linking.stet, steps.stet and standing.stet are the planning, as plain functions. src/planning.stet applies them to the saved data.
- Most other files in src/ export what the screens in site/src/ call. Each has its tests beside it.

The page uses Stet's look, data tables, dialogs, menus, tabs, toasts, comboboxes and icons. It leaves out extra/zoomable, since the floor plan is a grid that wraps and not a picture; extra/sortable, since the order of steps is worked out and mustn't be changed; and uploads, since rows are pasted straight from a spreadsheet.

## Putting it online
Stet's pages are experimental, and `stet doc KNOWN.pages` lists their known bugs.

For a hosting service, run `stet release --verify --target x86_64-linux-gnu` and then `stet deploy docker`, which adds a Dockerfile and out/backup. Ship everything in out/, and give it these settings. `stet doc DEPLOY BACKUPS` has the rest.
- HOST=0.0.0.0 serves other machines, and PORT is 8080 by default. HOSTS lists the names that people call it by, separated by commas, such as notes.example.com or a router's nas.lan or nas.fritz.box. The server refuses any other, apart from an address or a local name such as localhost.
- STET_BEHIND_PROXY=https says that a proxy in front of it handles TLS. With no proxy, as on a local network, set it to `none`. Passwords and cookies then travel unencrypted.
- DATA is the folder that it saves in, which has to be on a disk that lasts. After the first start, set DATA_THERE=1, so that it won't start empty if that disk is missing. Back it up with `out/backup --from FOLDER --to NEW_FOLDER`, and never with cp.
- ADMIN_EMAIL and ADMIN_PASSWORD add an admin. Use an address that's yours, since its mail can reset the password. If no admin can sign in, a new address adds another.
- SMTP is the mail relay's HOST:PORT, and SMTP_LOGIN is user:password@HOST if it needs a login. MAIL_FROM is the sender's address, and SITE_URL is where a mail's links lead.
