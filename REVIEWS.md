# Reviews

## 2027-01-09, at 1454cab

### What was tried
- **The built server, in Chromium, with a mail relay.** Three people joined, dealt, knocked, revealed and changed the zone, and it was killed and restarted. Six deals at once made one puzzle, six reveals made one look, and a repeated message was saved once. A stranger couldn't tell the street from none on thirteen calls. No invitation's code was in the log.
- **Scenes.** Zones changed before and after a look, from two screens, and with a lost reply. An outage of the server, and of mail. Odd and repeated names, a planner or a dialog left open, and a notebook of 54 evenings.
- **Every zone.** All that Chromium lists are accepted. In all 598 that the server knows, each evening of 2027 ends at just 4 a.m.
- **The page's notebook.** For 52 evenings on the largest street, with about half of the switches on, it forecast just the houses that a separate elimination could, and each look bore it out.
- **The claims.** In a copy, four slips together passed `stet prove --thorough`: a deal that leaves out the twelfth household, a look that doesn't wait for 4 a.m. on the new clocks, handing the street to a stranger, and a household's knock that only runs out in UTC. The program has none of them.
- Not tried: many accounts filling the server, a real phone, and an earlier release's data.

### Bugs, worst first
The last three are small. No lost data, panic or wrong prediction was found.

1. **Changing the time zone before a look gives the street two looks in one evening.**
   - Input: a street in Australia/Sydney looks on March 1, 2027, and skips March 2. On March 3 at 7:55 p.m. there, Maya changes the zone to America/New_York and reveals. At 8:01 p.m. she moves a switch, reveals again, and changes the zone back.
   - Right answer: one look that evening. SPEC.md gives "just one look each evening", and rule 4 in NOTES.md adds "even if … its time zone is changed".
   - What it did: it saved both, six minutes apart, dated March 2 and March 3. It cost the street nothing, since it looked again on March 4 at 8:01 p.m.
   - A Europe/London street did the same at the same hour by way of Asia/Shanghai, and spent March 4's look on March 3.
2. **A planner that's open during a look keeps the last evening's sketch.**
   - Input: Tom turns on his real B1, opens the planner and turns on A1 there. He leaves it open while Maya reveals.
   - Right answer: it starts again from the real switches, B1 alone. NOTES.md keeps a sketch "until the next look or deal".
   - What it did: it still had A1 and B1, above "Propose for evening 2". A reload then changed it to B1.
3. **A house goes back to an old name if its household leaves after the puzzle ends.**
   - Input: on a street of three, Ruth renames Number 9 to "Ruth's" after the deal, and sits out. Maya gives the puzzle up, and Ruth moves out.
   - Right answer: "Ruth's". NOTES.md says that the house keeps "the name that they last gave it".
   - What it did: the finished puzzle, which Tonight shows until the next deal, went from "Ruth's" back to "Number 9".
4. **A household's name can turn its notice backward.**
   - Input: a household is named "evil" with U+202E, the right-to-left override, before it. Maya knocks for it.
   - Right answer: the street can read when the 48 hours end.
   - What it did: Tonight drew "There's a knock for .emit CTU ,.m.a 9 ta 3 hcraM no dne sruoh 84 stI .live".

### For the owner to decide
Each was seen, and NOTES.md allows it.
- **An organizer can lose the street without ever being mailed.** With mail down, a newcomer who had no switches knocked for Maya, took over after 49 hours, and deleted the street with its running puzzle. Maya got no mail, even once it was back. Should the 48 hours wait for the mail, or a new organizer wait to delete?
- **A knock's mail can come after its deadline.** In that outage, Ruth's was sent at 11 a.m. on March 3, and told her to answer "by March 3 at 9 a.m.". It didn't say that a late answer counts.
- **Writing to the street doesn't answer a knock.** After hers, Ruth wrote "I'm here, leave ours as they are" and proposed a plan. Two days later Maya could still sit her out, for good.
- **Sitting out gives a clue without a look.** Ruth sat out with C1 and C2 on, and the target changed by exactly the bulbs that C1 flips. Everyone sees both targets, though the notebook doesn't use them.
- **Correcting the zone can cost an evening,** as the second open question says. West of Chicago that takes no late reveal: a Los Angeles street in UTC looked on March 1 at 8:30 p.m., was corrected, and had no look until March 3.
- **Two households with one name can't be told apart when knocking.** The menu had "Knock for The Smiths" twice, and the notice has no house letter either.
- **With two households in play, one refusal still speaks of sitting out.** Tom's moving out is refused "until it sits out, or the puzzle is over", though it can't sit out.

## 2027-01-09, second review, at 4fe82f5
The code is the same as above, so those four bugs are still open. This looked where that review didn't.

### What was tried
- **Upgrades.** Data from 9ac10d9, 509b248 and 5a93f0e kept its puzzles, wirings, looks, plans, ready marks and sign-ins, and a page left open could still set a switch. Each of those releases then refused the new data. A store that was cut short was refused, and a second server on one folder waited.
- **Size and odd input.** Home with 240 streets, /people with 5,000 accounts, and 706 calls with empty, huge or out-of-range arguments, none of which got a 500.
- **A relay that refuses some addresses.** A bounce and 200 deferred mails didn't hold up another knock's.
- **The hints.** In 90 games of 3 to 12 households, with households sitting out, following the experiments always led to a right answer that moved no fixed switch. The evenings that the notebook cited were enough for each finding.
- **The page.** Slow and lost calls between two presses, signing out on a shared device, Back during a confirmation, being removed with a page open, a tab that slept overnight, 1,350 random steps, small screens, other languages and high contrast.
- Not tried: out/backup and the Dockerfile, since the tool that writes them wasn't installed, a real phone, and filling the server's memory.

### Bugs, worst first
No lost data, panic or wrong prediction was found.

1. **In high-contrast mode every bulb looks dark, and no switch shows its position.**
   - Input: open a street that has had a look, with forced colors on, as in a Windows contrast theme. It was seen in Chromium's emulation of `forced-colors: active`, both light and dark.
   - Right answer: lit bulbs differ from dark ones, and a switch that's on from one that's off. SPEC.md has the result revealed "beside a target pattern", and the game can't be played without seeing them.
   - What it did: on Tonight, the notebook and the planner, every bulb of the lights, the target and the forecast was the same empty outline. So an evening looked just like the target, beside "16 of 30 bulbs match". A2 was on, and was the same empty box as A1, A3 and A4.
2. **A plan by someone with a very long name stretches Tonight for the other households.** This one is small.
   - Input: someone whose name is 100 W's, which is allowed, proposes a plan. Maya opens Tonight on a screen that's 390 pixels wide.
   - Right answer: the name wraps, as it does in "The plan is by" just above.
   - What it did: "WWW…'s plan has A1 on and A2 off" ran out of its card, and made the page 1,364 pixels wide. It overflowed at 1,200 too. A name of 51 ordinary characters with no spaces fitted.

### For the owner to decide
Each was seen, and may be meant.
- **Staff who live on a street can take it at once.** Sam disabled Maya's account, took over, enabled her again, and deleted the street with its running puzzle. Nobody was mailed. Rule 14 allows it, though NOTES.md says that staff "have no rights on any street".
- **A knock outlasts the person who made it.** Tom knocked for Maya, and she removed his household, which didn't answer it. Ten days later Ruth moved in and took over straight away. Maya had no household, so she lost the street, with no mail about that, and was told "That street has been deleted, or you aren't on it."
- **An invitation that expires keeps someone from joining.** Eight days after staff invited Ann, "Create an account" refused her correct code, and "Forgot your password?" sent nothing. Only staff can free her address, though NOTES.md says that anyone may join.
- **A reveal can spend the next evening's look unawares.** Maya opened the dialog at 3:55 a.m. on March 2, and pressed at 4:05. The look was dated March 2, and the next was on March 3. The dialog names no date.
- **A look made while the server's clock is ahead stops the street.** With the clock 20 days fast on March 1, and then put right, the next look was on March 22, even after a new deal.
- **A plan still stands once 50 newer messages hide it.** Its reason is no longer shown, and the page has no way to remove it.
- **The list of neighbors is compressed with a household's link in it, beside names that others choose.** Tom's reply was 512 bytes when another household was named for his link, and 529 when the name was reversed. Using that takes watching his traffic, and 6,000 renames didn't recover a link.
