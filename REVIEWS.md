# Reviews

## 2027-01-09, at 1454cab

### What was tried
- **The built server, in Chromium, with a mail relay.** Three people joined, dealt, knocked, revealed and changed the zone, and it was killed and restarted. Six deals at once made one puzzle, six reveals made one look, and a repeated message was saved once. A stranger couldn't tell the street from none on thirteen calls. No invitation's code was in the log.
- **Scenes.** Zones changed before and after a look, from two screens, and with a lost reply. An outage of the server, and of mail. Odd and repeated names, a planner or a dialog left open, and a notebook of 54 evenings.
- **Every zone.** All that Chromium lists are accepted. In all 598 that the server knows, each evening of 2027 ends at just 4 a.m.
- **The page's notebook.** For 52 evenings on the largest street, with about half of the switches on, it forecast just the houses that a separate elimination could, and each look bore it out.
- **The claims.** In a copy, four slips together passed `stet prove --thorough`: a deal that leaves out the twelfth household, a look that doesn't wait for 4 a.m. on the new clocks, handing the street to a stranger, and a household's knock that only runs out in UTC. The program has none of them.
- Not tried: many accounts filling the server, a real phone, and an earlier release's data.

### Bugs, worst first
The last three are small. No lost data, panic or wrong prediction was found.

1. **Changing the time zone before a look gives the street two looks in one evening.**
   - Input: a street in Australia/Sydney looks on March 1, 2027, and skips March 2. On March 3 at 7:55 p.m. there, Maya changes the zone to America/New_York and reveals. At 8:01 p.m. she moves a switch, reveals again, and changes the zone back.
   - Right answer: one look that evening. SPEC.md gives "just one look each evening", and rule 4 in NOTES.md adds "even if … its time zone is changed".
   - What it did: it saved both, six minutes apart, dated March 2 and March 3. It cost the street nothing, since it looked again on March 4 at 8:01 p.m.
   - A Europe/London street did the same at the same hour by way of Asia/Shanghai, and spent March 4's look on March 3.
2. **A planner that's open during a look keeps the last evening's sketch.**
   - Input: Tom turns on his real B1, opens the planner and turns on A1 there. He leaves it open while Maya reveals.
   - Right answer: it starts again from the real switches, B1 alone. NOTES.md keeps a sketch "until the next look or deal".
   - What it did: it still had A1 and B1, above "Propose for evening 2". A reload then changed it to B1.
3. **A house goes back to an old name if its household leaves after the puzzle ends.**
   - Input: on a street of three, Ruth renames Number 9 to "Ruth's" after the deal, and sits out. Maya gives the puzzle up, and Ruth moves out.
   - Right answer: "Ruth's". NOTES.md says that the house keeps "the name that they last gave it".
   - What it did: the finished puzzle, which Tonight shows until the next deal, went from "Ruth's" back to "Number 9".
4. **A household's name can turn its notice backward.**
   - Input: a household is named "evil" with U+202E, the right-to-left override, before it. Maya knocks for it.
   - Right answer: the street can read when the 48 hours end.
   - What it did: Tonight drew "There's a knock for .emit CTU ,.m.a 9 ta 3 hcraM no dne sruoh 84 stI .live".

### For the owner to decide
Each was seen, and NOTES.md allows it.
- **An organizer can lose the street without ever being mailed.** With mail down, a newcomer who had no switches knocked for Maya, took over after 49 hours, and deleted the street with its running puzzle. Maya got no mail, even once it was back. Should the 48 hours wait for the mail, or a new organizer wait to delete?
- **A knock's mail can come after its deadline.** In that outage, Ruth's was sent at 11 a.m. on March 3, and told her to answer "by March 3 at 9 a.m.". It didn't say that a late answer counts.
- **Writing to the street doesn't answer a knock.** After hers, Ruth wrote "I'm here, leave ours as they are" and proposed a plan. Two days later Maya could still sit her out, for good.
- **Sitting out gives a clue without a look.** Ruth sat out with C1 and C2 on, and the target changed by exactly the bulbs that C1 flips. Everyone sees both targets, though the notebook doesn't use them.
- **Correcting the zone can cost an evening,** as the second open question says. West of Chicago that takes no late reveal: a Los Angeles street in UTC looked on March 1 at 8:30 p.m., was corrected, and had no look until March 3.
- **Two households with one name can't be told apart when knocking.** The menu had "Knock for The Smiths" twice, and the notice has no house letter either.
- **With two households in play, one refusal still speaks of sitting out.** Tom's moving out is refused "until it sits out, or the puzzle is over", though it can't sit out.
