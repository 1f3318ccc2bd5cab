# The Street's Tangled Lights

This is a holiday puzzle that two to twelve households solve together, over days or weeks. Each has a few switches, which are secretly wired to bulbs on the other houses. The street wins by lighting a target pattern.

The catch is that the street gets just one look each evening. Everyone sets their switches, and the organizer reveals what they light together. A shared notebook works out what the evenings prove about the wiring, and predicts the lights when it can. Neighbors try settings in a planner, and propose them to the street.

If someone stops playing, the street can knock, which mails them. After 48 hours with no answer they're missing. The organizer can then sit a missing household out, and a neighbor can replace a missing organizer. NOTES.md has the rules in full.

## Playing on one machine
You need Stet, and Node 22.15 or later. Start the server from this folder, and wait until it says that it's listening:

    stet run

It saves in data/, and prints each mail in place of sending it. You'll play both Maya and Tom.

1. Open http://127.0.0.1:8080 and press **Create an account**. Enter `maya@example.com`, the name `Maya` and the password `tangled-lights`, and press **Join**.
2. The server prints a code, on the line after "Your code to join". Enter it, and press **Join** again.
3. Enter the street name `Juniper Lane`, and press **Start the street**. Maya is now its organizer.
4. Under "Play along", enter the household name `The Okafors`, and press **Move in**.
5. Copy the "Link for new households", and open it in a private window or another browser. Create an account there in the same way, with `tom@example.com` and the name `Tom`.
6. As Tom, enter the household name `Tom & Priya`, and press **Move in**.
7. As Maya, press **Deal a puzzle** and then **Deal**. Each house now has its target below it.
8. As Tom, turn on switch **B1**, and press **We're ready**.
9. As Maya, press **Reveal tonight's lights** and then **Light it up**.

Two or three bulbs light up on the Okafors' house, and which ones differs with each deal. The **Notebook** now shows what B1 flips, with "Proved by evening 1". The next look is at least 12 hours away, so to keep playing at once, open http://127.0.0.1:8080/practice. That's a pretend street where every switch is yours, and it needs no account.

## What's proved
`stet prove` proves what follows for every input. A proof says nothing about a call that panics or never ends, or about rows that another release saved, and it takes Stet's store on trust.

**No change can break these rules,** even one that's added later. They're in src/rules.stet.
- The target can be made with the switches dealt, and no switch reaches its own house. The target only changes when a household sits out, to one that the rest can make.
- Each house is dealt to a different household, where someone can sign in. Someone lives there for as long as it's in play, and only they can set its switches.
- A look shows just what the wiring makes of the switches. Neither a look nor a wiring ever changes, unless the street is deleted.
- Only the organizer reveals. A look has a later date than the last, and comes at least 12 hours after it if that one's time was saved.
- A street has one running puzzle at a time. It's solved when a new look shows its target, and in no other way. Once it's over it stays over, and gets no more looks.
- A household only sits out, and an organizer is only replaced, by their own choice or while they're missing. Sitting out is never undone, and leaves two households in play. A street is only handed to someone who can sign in.
- Nobody who can sign in is missing until a knock has gone unanswered for 48 hours. A knock can't be backdated, reopened, or repeated while the last is open or under 48 hours old.
- Nobody who's signed in can answer someone else's knock, though the organizer's ends when the job changes hands. A message or a plan answers every knock for its author.
- Nobody is moved into a household by someone else. Only its own people can change its name or link, or remove one of them, and the organizer can only remove it whole. Only its author or the organizer can remove a message.
- Only the organizer can change the time zone, and only to a real one.
- One account's changes leave at most 500 more streets, puzzles and messages each day.

**Today's calls keep these promises.** A new call needs claims of its own.
- A household can set every switch that it was dealt until it sits out, and doing so moves no other.
- The organizer gets each look that's due, with the switches that they saw. A look is allowed at the time that the server gives for it.
- Changing the time zone changes nothing else about the street, and never allows a look before the last one's evening has ended where it was made.
- Sitting out succeeds whenever the rules allow it, and changes nothing but that puzzle. Any other resident can take a missing organizer's job.
- "Still here" answers every knock for that person, however late. Setting a switch or "ready" answers their household's. Dealing, revealing or removing a household answers the organizer's.
- Only a street's organizer and residents can read it by its id, or have it in their list. Joining a household takes its own link, which the list of neighbors only gives to those who live there.
- Nobody is left in a household that's removed, and no row is left of a street that's deleted.

**The wiring stays secret.** Apart from the rules, only four calls can reach a saved wiring (src/main.stet). While a puzzle runs, their replies and refusals give away nothing but the targets and the looks (src/secrecy.stet). No rule refuses a change because of a wiring or a look's lights. A wiring is drawn from the system's random bytes, with no seed. These proofs don't cover timing, or the server's logs and files.

**The notebook predicts exactly when it can.** What it works out for a house is true of every wiring that fits past evenings (share/notebook.stet). When it has no prediction for the street, two wirings that fit disagree (share/doubt.stet). The server sends it the switches as they're set, and every look at that puzzle and no other.

## What's only tested
`stet test` covers the rest, and `--scripts` adds the checks in test/. Some tests need Chromium.
- **The page is only tested,** including what it passes to the notebook, the planner, and the words for each time. Scenes use it as several people, with stale screens and lost replies. High contrast is checked in Chromium's emulation, and hasn't been seen on Windows.
- **Parts of the wait for a look are only tested.** Those are working out an evening's date from the clock, waiting for 4 a.m. in a new zone, and that no earlier moment will do than the one that's given. So is that a change of zone succeeds, mails nobody and adds no more to the wait than NOTES.md says. A plain model follows an organizer who keeps changing the zone.
- **That a knock can be made is only tested,** and so are its mail, that a household is missing as soon as its 48 hours are up, and which old messages count as answers at a start. A plain model follows drawn knocks, answers, takeovers and sittings out.
- **That a deal succeeds is only tested,** and so is that it leaves no household out, favors no wire and has just one answer. It's proved to end, but gives up after 64 tries, which should happen less than once in a billion deals.
- **The notebook's extras are only tested.** Those are its hints, its progress figure, the evenings that it cites, and that it shows each house as soon as that's certain. So are the order and the count of the looks that it's sent.
- **Some of who may do what is only tested.** A stranger can't tell a street from none, an invitation shows only a few names, a link can't be guessed and is replaced when it should be, and a street is only handed to a resident. For the two queries that read accounts, the proof is of the function that each calls. That only staff can set someone else's name is checked on every change.
- **Two gaps in the wiring's proofs are covered by tests.** One test fails if a file that can reach a wiring exports anything new, and others look for a panic that would give it away. slow/plant_leaks.sh plants seventeen leaks, and checks that each is caught.

Other tests race calls, crash the server, put its clock back, flood it and crowd a street.

## Known limits
Reviews found these, and they haven't been fixed.
- A missing organizer can lose the street without ever being mailed, if mail is down. A delayed mail can also come after its deadline, and doesn't say that a late answer counts.
- Staff who live on a street can take it at once, by disabling its organizer's account.
- A knock outlasts the person who made it, if they move out.
- A restart can count an earlier message as the answer to a knock, if the server's clock was put back between them. An earlier release kept no trace of a removed message or household, so those don't answer its knocks.
- Sitting out gives a clue without a look, since the target changes by the bulbs that some of that household's switches flip.
- Correcting the time zone can cost an evening, and a wrong zone can put two looks in one local day, 12 hours apart.
- A reveal that's opened before 4 a.m. and confirmed after it spends the new evening's look, with no warning.
- A look that's made while the server's clock is ahead stops the street until that date has passed.
- A house goes back to the name that it was dealt with if its household leaves after the puzzle ends.
- Two households with one name can't be told apart when knocking. A name with a right-to-left override can turn its notice backward.
- A plan by someone with a very long name stretches Tonight. A plan also still stands once 50 newer messages hide it, and the page then can't remove it.
- Anyone can create an account, and nothing limits what many accounts add together. But an address whose invitation from staff has expired can't join until staff withdraw that.
- The list of neighbors is compressed with a household's link in it, beside names that others choose. Someone who watches the traffic could learn from its size, though a review's attempt recovered no link.

## Finding your way
- share/ has the puzzle's arithmetic, which both sides use. The notebook runs in the page, from what everyone has seen.
- src/ is the server. Start with state.stet, rules.stet and access.stet. src/scenes/ tests it through the page, and src/helpers/ has the streets that tests play on.
- site/ is the page, which starts in site/src/app.stet. `stet run --watch` serves it at http://127.0.0.1:8081 while you edit. It uses Stet's look, data tables, dialogs, menus, toasts and icons. It leaves widgets/tabs, since a street's four screens are links with addresses of their own. The households and the messages are plain lists, with nothing to sort.

## Putting it online
Stet's pages are experimental, and `stet doc KNOWN.pages` lists their known bugs.

For a hosting service, run `stet release --verify --target x86_64-linux-gnu` and then `stet deploy docker`, which adds a Dockerfile and out/backup. Ship everything in out/, and give it these settings. `stet doc DEPLOY BACKUPS` has the rest.
- HOST=0.0.0.0 serves other machines, and PORT is 8080 by default. HOSTS lists the names that people call it by, separated by commas, such as notes.example.com or a router's nas.lan or nas.fritz.box. The server refuses any other, apart from an address or a local name such as localhost.
- STET_BEHIND_PROXY=https says that a proxy in front of it handles TLS. With no proxy, as on a local network, set it to `none`. Passwords and cookies then travel unencrypted.
- An invitation's link has its code in the path. The server doesn't log that, so have any proxy leave /join/ out of its log too.
- DATA is the folder that it saves in, which has to be on a disk that lasts. After the first start, set DATA_THERE=1, so that it won't start empty if that disk is missing. Back it up with `out/backup --from FOLDER --to NEW_FOLDER`, and never with cp.
- ADMIN_EMAIL and ADMIN_PASSWORD add an admin. Use an address that's yours, since its mail can reset the password. If no admin can sign in, a new address adds another. Admins and staff manage accounts at /people, and any admin can demote or disable another.
- SMTP is the mail relay's HOST:PORT, and SMTP_LOGIN is user:password@HOST if it needs a login. MAIL_FROM is the sender's address, and SITE_URL is where a mail's links lead.
- A release from before the time zone could be changed refuses this one's data, so make a backup before you upgrade.
