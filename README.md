# The Street's Tangled Lights

A cooperative holiday puzzle for up to twelve households. Each has a few switches, which are secretly wired to bulbs on the other houses. Once an evening the organizer reveals what they make together, beside a target. A shared notebook shows what the evenings prove, and predicts the lights when it can. Neighbors try settings in a planner, and propose them to the street. If someone stops playing, the street knocks, and can then play on without them. The organizer can correct the street's time zone at any time.

    stet run --watch    # serves it at http://127.0.0.1:8081, with Node 22.15 or later
    stet test           # runs the tests
    stet prove          # proves the claims

Create an account, with the code that `stet run` prints in place of a mail. Then start a street, and send its link to the neighbors. To play at once and alone, open /practice. NOTES.md has the rules.

## What's proved
The server checks these on every change, and it's proved that no mutation breaks them (src/rules.stet). They cover this code's changes, and rows that another release saved aren't checked again.
- **The target can be made.** At the deal, some setting of the households' switches lights it. It only changes when a household sits out. That household's switches then stay as they were left, and the new target is one that the rest can make. Each house goes to a different household, which always has someone living in it while it's in play. No switch reaches its own house.
- **A household only sits out, and an organizer is only replaced, by their own choice or while they're missing.** Only the organizer sits out a missing household, and only a resident takes a missing organizer's job. Sitting out isn't undone, and leaves at least two households in play. A street is only handed to someone who can sign in. That they also live on it is only tested.
- **Unless they can't sign in, a household or an organizer isn't missing until a knock has gone unanswered for 48 hours.** A knock can't be backdated, or repeated while the last is open or under 48 hours old. Only the organizer knocks for a household, and only another resident for the organizer. Only someone it's for can answer it, and a new organizer doesn't inherit one.
- **A message or a plan answers every open knock for its author,** and an answered knock is never reopened. Removing another household answers the knock for the organizer. A message that an earlier release saved answers when the server starts, and finding those is only tested.
- **A puzzle is only dealt to households where someone can sign in,** which means that their account exists and isn't disabled. That a deal leaves no household out is only tested.
- Only someone who lives in a household can change its switches, and nobody is moved into one by someone else.
- Only a household's own people can change its name or link, or remove one of them. The organizer can only remove it whole. Only its author or the organizer can remove a message.
- **A street gets at most one look for each date,** in order, and only from its organizer. After a look, the next waits for that evening to end in the zone where it was made, even if the zone is changed. That it also waits for 4 a.m. in the new zone is only tested, and so is working out an evening's date from the clock.
- **No two looks on a street are under 12 hours apart** by the server's clock, whatever its zone or puzzle. That leaves out an old look that has no saved time. If an earlier release saved two that were closer, it's proved that each new look is 12 hours after the last. The app can't know where a street really is, so a wrong zone can still put two looks in one local day, 12 hours apart.
- Only a street's organizer can change its time zone, and only to a real one.
- A look shows what the wiring makes of the switches as each household left them.
- A street has one running puzzle at a time, and there's no look at one that's over. A puzzle is solved when a new look shows its target, and in no other way.
- One account's changes leave at most 500 more streets, puzzles and messages each day. That it can add that many is only tested, and nothing limits what many accounts add together.
- A look and a wiring never change, unless the street is deleted. A puzzle that's over stays over.

These are proved of the calls that exist today, so a new one needs claims of its own:
- **A household can set every switch that it was dealt,** until it sits out, and doing so moves no other (src/switches.stet). That the page offers each one is only tested.
- **The street can play on.** Sitting out succeeds whenever the rules above allow it, and the rest can then make the target (src/sitting_out.stet). No switch moves, and no look is changed or given back. Any other resident gets a missing organizer's job (src/streets.stet). That a knock can be made, and that a household is missing as soon as its 48 hours are up, is only tested.
- **An answer counts, however late.** "Still here" answers every knock for that person. Setting a switch or "ready" answers their household's, and dealing, revealing or removing any household answers the organizer's.
- **Changing the time zone changes nothing else** (src/streets.stet). Past evenings, the puzzle, switches, ready marks, plans, links and knocks stay as they were, and no zone makes a knock run out early. That the change succeeds, saves the name that was typed and mails nobody is only tested.
- **The organizer gets each look that's due,** with the switches that they saw (src/evenings.stet). It's refused if a switch has moved, a look has been made or a household has sat out since they saw it. Counting the looks for that check is only tested. If the zone has changed since the last look, it's also only tested that the wait is no longer than NOTES.md says.
- **The next look is allowed at the time that Tonight gives for it.** The server sends that time whenever the street has to wait, and only then (src/puzzles.stet). That no earlier moment will do is only tested, and so are the words for that time, on the page and in a refusal.
- **Only a street's organizer and residents can see it,** through any query that takes its id, and nobody else has it in their list. The list of those who can't sign in only has people who live there. For that query and the one about knocks, the proof is of the function that it calls. That a stranger can't tell it from no street at all is only tested, and so is what an invitation shows.
- **Joining a household takes its own link.** The list of neighbors only gives that to those who live there, and the street's link only starts new households. That a link can't be guessed, and is replaced when it should be, is only tested.
- Nobody is left in a household that's removed, and no row is left of a street that's deleted.

**The wiring stays secret.** Apart from the rules, only four exports can reach a saved one (src/main.stet), and src/secrecy.stet proves what each gives away.
- While a puzzle runs, their replies and refusals give away nothing of its wiring but the targets and the looks. A target is a clue too: when a household sits out, it changes by the bulbs that some of that household's switches flip. A reveal only consults the wiring for a look that's due, and sitting out only once it's allowed. Neither refuses afterward.
- A deal's wiring comes from the system's random bytes, with no seeded generator, and only its target is saved in the open. That each wire has bytes of its own, and none is favored, is only tested.
- No rule refuses or alters a change because of a wiring or a look's lights. Each rule that can see those is proved never to be broken, and the compiler refuses a new one that's only guarded.
- No saved wiring leaves src/tangles.stet as a row that `==` could test, and only the deal can make a row to compare it with.
- No other file's export can call one of the four. A claim can't say that of their own three files, so a test fails if puzzles.stet, evenings.stet or sitting_out.stet exports anything new.
- The proofs don't cover timing, panics, or the server's logs and files. Tests try drawn streets and settings for a reveal or a sitting out that panics, and every setting of a small street through the whole server. slow/plant_leaks.sh plants seventeen leaks, and checks that the gate catches each.
- Some edits could leak a wiring and still pass, so review them by hand: a new function in src/tangles.stet that compares two saved rows, a change to these checks, or showing a look to `name_rule`, which is the only rule that may still be guarded.

**The notebook predicts exactly when it can.** What it shows for a house is true of every wiring that fits past evenings (share/notebook.stet). When it has no prediction for the street, two wirings that fit disagree (share/doubt.stet). A wiring fits if it gives each evening's lights, and has no switch reach its own house. The server sends the switches as they're set, and every look at that puzzle and no other. The looks' order and any repeats are only tested, and so is the page's passing them on and drawing the answer.

A claim says nothing about a call that panics or never ends, and takes Stet's store on trust.

## What's only checked or tested
- That only staff can set someone else's name is checked on every change, and not proved.
- Knocks as Tonight shows them, which notices and buttons it has, their mail, and the words for their times. A plain model in src/scenes/absence_model.tests follows drawn knocks, answers, takeovers and sittings out. Another, in zone_and_looks.tests, follows an organizer who keeps changing the zone and trying for a look.
- That the planner keeps a sketch until the next look or deal, and then starts again. A plain model in sketch_model.tests follows it.
- That plans, kept sketches and the planner's buttons leave fixed switches alone. It's proved of the experiment that the notebook suggests.
- The notebook's hints, knots and progress figure, which evenings it cites, which switches it gathers into one line, and that it shows each single house as soon as that's certain.
- That a deal succeeds, and has just one answer, which needs every household. It's proved to end, but it gives up after 64 tries, which should happen less than once in a billion deals.
- Who is marked "Can't sign in", which households Tonight and a refused deal name, and how an author is shown.
- That bulbs and switches show their states in high contrast. test/high_contrast.mjs compares their pixels on each screen, in Chromium's emulation of forced colors. It hasn't been seen on Windows itself.
- Who counts as a household's first person, messages, plans and accounts, and everything on the page. Scenes in src/scenes/ use it as several people, with stale screens and lost replies, and play the largest street to its end. Those in layout.tests measure the page, and need Chromium. Other tests play a street whose wiring is known, race calls, crash the server, put its clock back, flood it, crowd a street and call it as a stranger.

## Finding your way
- share/ has the puzzle's arithmetic, which both sides use. The notebook runs in the page, from what everyone has seen.
- src/ is the server. Start with state.stet, rules.stet and access.stet.
- site/ is the page, which starts in site/src/app.stet. It uses Stet's look, data tables, dialogs, menus, toasts and icons. It leaves widgets/tabs, since a street's four screens are links with addresses of their own. The households and the messages are plain lists, with nothing to sort.
- Anyone can join, with a code that's mailed to them. Admins and staff manage accounts at /people, and have no rights on any street. Any admin can demote or disable another.

## Putting it online
Stet's pages are experimental, and `stet doc KNOWN.pages` lists their known bugs.

For a hosting service, run `stet release --verify --target x86_64-linux-gnu` and then `stet deploy docker`, which adds a Dockerfile and out/backup. Ship everything in out/, and give it these settings. `stet doc DEPLOY BACKUPS` has the rest.
- HOST=0.0.0.0 serves other machines, and PORT is 8080 by default. HOSTS lists the names that people call it by, separated by commas, such as notes.example.com or a router's nas.lan or nas.fritz.box. The server refuses any other, apart from an address or a local name such as localhost.
- STET_BEHIND_PROXY=https says that a proxy in front of it handles TLS. With no proxy, as on a local network, set it to `none`. Passwords and cookies then travel unencrypted.
- An invitation's link has its code in the path. The server doesn't log that, so have any proxy leave /join/ out of its log too.
- DATA is the folder that it saves in, which has to be on a disk that lasts. After the first start, set DATA_THERE=1, so that it won't start empty if that disk is missing. Back it up with `out/backup --from FOLDER --to NEW_FOLDER`, and never with cp.
- ADMIN_EMAIL and ADMIN_PASSWORD add an admin. Use an address that's yours, since its mail can reset the password. If no admin can sign in, a new address adds another.
- SMTP is the mail relay's HOST:PORT, and SMTP_LOGIN is user:password@HOST if it needs a login. MAIL_FROM is the sender's address, and SITE_URL is where a mail's links lead.
- A release from before the time zone could be changed refuses this one's data, so make a backup before you upgrade.
