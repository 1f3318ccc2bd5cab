# The Street's Tangled Lights

A cooperative holiday puzzle for up to twelve households. Each has a few switches, which are secretly wired to bulbs on the other houses. Once an evening the organizer reveals what they make together, beside a target. A shared notebook shows what the evenings prove, and predicts the lights when it can. Neighbors try settings in a planner, and propose them to the street.

    stet run --watch    # serves it at http://127.0.0.1:8081, with Node 22.15 or later
    stet test           # runs the tests
    stet prove          # proves the claims

Create an account, with the code that `stet run` prints in place of a mail. Then start a street, and send its link to the neighbors. To play at once and alone, open /practice. NOTES.md has the rules and the open questions.

## What's proved
The server checks these on every change, and it's proved that no mutation breaks them (src/rules.stet):
- Each target can be made with the switches dealt, and no switch reaches its own house.
- Only someone who lives in a household can change its switches, and nobody is moved into one by someone else. That moving in takes the household's link is only tested.
- A street gets at most one look for each evening's date, and only from its organizer. Working out that date from the clock and the time zone is only tested.
- A look shows what the wiring makes of the switches as each household left them.
- A look, a wiring and a target never change, unless the street is deleted. A puzzle that's over stays over.

These are proved too:
- **The notebook predicts exactly when it can.** What it shows for a house is true of every wiring that fits past evenings (share/notebook.stet). When it has no prediction for the street, two wirings that fit disagree (share/doubt.stet). A wiring fits if it gives each evening's lights, and has no switch reach its own house. Passing it the right evenings and drawing its answer are only tested.
- **Only three functions can read a saved wiring:** the rules, the one that saves a look, and one that gives out nothing until the puzzle is over.
- **The check that lets someone see a street** passes for its organizer and residents, and nobody else. That every query makes that check is only tested.

## What's only tested
- The notebook's hints, knots and progress figure, and which evenings it cites.
- That a deal has just one answer, which needs every household, and that a look at the target ends the puzzle.
- That a household with switches keeps someone to set them, which is also checked on every change.
- Invitations, messages, plans and accounts, and everything on the page. Scenes in src/scenes/ use it as several people, with stale screens and lost replies. Other tests race calls, crash the server and call it as a stranger.

## Finding your way
- share/ has the puzzle's arithmetic, which both sides use. The notebook runs in the page, from what everyone has seen.
- src/ is the server. Start with state.stet, rules.stet and access.stet.
- site/ is the page, which starts in site/src/app.stet. It uses Stet's look, data tables, dialogs, menus, toasts and icons. It leaves widgets/tabs, since a street's four screens are links with addresses of their own. The households and the messages are plain lists, with nothing to sort.
- Anyone can join, with a code that's mailed to them. Admins and staff manage accounts at /people, and have no rights on any street. Any admin can demote or disable another.

## Putting it online
Stet's pages are experimental, and `stet doc KNOWN.pages` lists their known bugs.

For a hosting service, run `stet release --verify --target x86_64-linux-gnu` and then `stet deploy docker`, which adds a Dockerfile and out/backup. Ship everything in out/, and give it these settings. `stet doc DEPLOY BACKUPS` has the rest.
- HOST=0.0.0.0 serves other machines, and PORT is 8080 by default. HOSTS lists the names that people call it by, separated by commas, such as notes.example.com or a router's nas.lan or nas.fritz.box. The server refuses any other, apart from an address or a local name such as localhost.
- STET_BEHIND_PROXY=https says that a proxy in front of it handles TLS. With no proxy, as on a local network, set it to `none`. Passwords and cookies then travel unencrypted.
- DATA is the folder that it saves in, which has to be on a disk that lasts. After the first start, set DATA_THERE=1, so that it won't start empty if that disk is missing. Back it up with `out/backup --from FOLDER --to NEW_FOLDER`, and never with cp.
- ADMIN_EMAIL and ADMIN_PASSWORD add an admin. Use an address that's yours, since its mail can reset the password. If no admin can sign in, a new address adds another.
- SMTP is the mail relay's HOST:PORT, and SMTP_LOGIN is user:password@HOST if it needs a login. MAIL_FROM is the sender's address, and SITE_URL is where a mail's links lead.
