# Notes

## Open questions
There are none.

## Rules that always hold
1. The households in play can always make the target with the switches that they were dealt, and the others' as they were left. Each house is a different household's, and while it's in play they can set every switch of it.
2. Only someone who lives in a household can set its switches.
3. A switch only flips bulbs on other houses.
4. The notebook predicts a pattern only when past evenings determine it exactly, and does so whenever they do.
5. A street gets one look each evening, and only its organizer can reveal it. An evening is a calendar day in the street's time zone that turns over at 4 a.m. The next look waits for all of these, even if a new puzzle is dealt or the server's clock is put back, and the time that's given for it is the first moment that they're all over:
   - The evening has a later date than the last look. So a Chicago street in UTC that reveals on March 1 at 11 p.m. has used March 2, and once its zone is corrected, its next look is on March 3.
   - 4 a.m. has come since the last look, on the clocks that it was made by.
   - 4 a.m. has come since then on the street's clocks of today.
   - 12 hours have passed, rounded up to a whole minute. So after a look at 8:30:20 p.m., the next is at 8:31 a.m.

   A look from before zones could be changed has no saved time. The next only waits for a later date, and for that evening to end in the zone that the street was started in.
6. A look shows just what the switches make, as they were set at that moment. Its date, switches and lights are never changed afterward, unless the whole street is deleted.
7. A puzzle is solved when a new look shows the target, and in no other way. A prediction isn't enough, and nor is a past look that matches a new target. There's no look at a puzzle that's over.
8. Nobody sees the wiring until the puzzle is over, not even the organizer, and it never changes. Until then, nothing that anyone is sent depends on it, not even a refusal, except through the saved targets and looks. It doesn't come from a seed that could be guessed or worked out.
9. A puzzle is only dealt when every household has someone who can sign in and set its switches. The refusal names each household that doesn't.
10. A household or an organizer is **missing** while their open knock is at least 48 hours old, or while none of them can sign in. Only someone that a knock is for can answer it, and writing to the street is an answer.
11. An organizer is only replaced by their own choice, or by a resident while they're missing.
12. A household only sits out by its own choice, or by the organizer's while it's missing, and only if that leaves two in play.
    - It lasts for the rest of the puzzle. Nobody can then move its switches, which count in every look.
    - Nothing else changes a target. It becomes what the street would show with each household that sits out as it was left, and each other at its part of the dealt answer. Nobody learns anything of the new one until it's saved.
13. Nobody is moved into a household by someone else, and nobody lives in two on one street.
14. Only a street's organizer and the people who live on it can see anything of it. Someone with an invitation sees the names of the street, its organizer and the household that invited them.
15. Only a street's organizer can change its time zone.
16. One account can only add so much in a day, and every deal ends, since all streets share the server.

## Streets and households
- Whoever starts a street is its organizer, and needn't have a household. They invite the households, and can rename the street, hand it to a resident who can sign in, and delete it.
- The organizer can change the zone at any time, to any name that a street can be started with. Neighbors names the zone and mentions the 12 hours between looks, and the street's times are given on its clocks.
- The street's link starts a new household. Only a household's own link lets someone into it, and only the people who live there see that, or can rename it. Either link can be replaced, which ends the old one.
- Whenever someone leaves a household, its link is replaced. The street's is replaced when a household is removed, or the organizer changes.
- A household's first person is whoever moved in before the others, even if the server's clock was put back, and they can remove the later ones. The organizer can only remove a household whole.
- A household that's in play can't be removed, and its last person can't move out.
- A household that moves in during a puzzle has no switches until the next deal, but can write and plan.
- The site's admins and staff manage accounts. That role doesn't let them see a street or act on it, but they can make someone missing by disabling their account.
- Neighbors marks someone whose account is disabled "Can't sign in", for that street alone. They still live where they did.
- If a household that's in play has nobody who can sign in, Tonight says that it can't set its switches. The looks go on, and enabling an account there ends the notice.
- A sign-in lasts 30 days, which a large street's puzzle can outlast.
- One account can add 500 messages, plans, streets and puzzles in all each day, counted in UTC. Past that it can still set switches, reveal, knock, press "Still here", sit out and remove things.

## Puzzles and looks
- Only the organizer deals a puzzle, or gives it up. Everyone on the street sees all of the switches, and can write messages and plans.
- Each house has five bulbs, and every household gets the same number of switches, from two to four.
- Each switch flips two or three bulbs. Just one setting makes the target, and it has a switch on in every household that's in play.
- "Ready" is only a signal, and each look clears it. The organizer chooses the hour of a look, and needn't wait for anyone or for dusk.
- A reveal is refused if a switch has moved or a household has sat out since the organizer saw it, so that the one look isn't spent by surprise.
- The page and a refused reveal give the next look's date and time, and its year unless that's this one.
- In a high-contrast theme, light or dark, bulbs are on black. A lit one has its color, a dark one is an outline, and an unknown one is a question mark. A switch's lever is up and solid when it's on, and down and hollow when it's off, even if it's fixed.

## The notebook and the planner
- The notebook takes only two things for granted: the street is dark when every switch is off, and no switch flips a bulb on its own house. It doesn't reason from how the app tends to deal, from the fact that the target can be made, or from how a target has changed.
- It forecasts a house at a time. A house that the evenings don't determine exactly gets question marks, and there's a prediction for the street only when every house has one.
- While a puzzle runs, it names the switches that it knows nothing about on one line. Once it's over, each has a row with its true wiring.
- Past evenings has today's target as its first row, however it's sorted, and each evening is scored against that.
- What someone sets in the planner stays in that tab, through a reload too, until the next look or deal. The planner then starts again from the real switches, even if it's open.
- The planner offers the answer only once past evenings prove it, and only to someone who asks.
- On a phone, the planner keeps its verdict and a compact forecast in view below the switches.

## Messages and plans
- A plan is only a suggestion, and each household still sets its own switches. The newest one stands until its evening is revealed.
- The street shows its 50 newest messages. Their authors or the organizer can remove those.
- Names may repeat. So each message, and the standing plan, shows its author's present household beside their name, and marks today's organizer "Organizer". An author who has left the street is marked "Moved out". An organizer who has no household hasn't left it.

## Knocks
- The organizer can knock for another household that's in play. Any other resident can knock for the organizer, with or without a puzzle.
- Knocking again is refused while the last knock is open, or under 48 hours old. That wait outlasts a new puzzle or a new organizer, so dealing again can't be used to pester someone.
- Each person that a knock is for is mailed the street's name, when its 48 hours end, and a link, if they can sign in. The knock stands even if mail fails. Mail is tried again for three days, unless the knock ends or they leave first.
- "Still here" answers every open knock that's for that person, and is refused if there's none. A message or a plan answers them all too, even if it's later removed. Setting a switch or "ready", either way, answers only their household's. Dealing, revealing or removing a household answers only the organizer's. Nothing that's refused is an answer, and a late answer counts until the street has acted.
- When the server starts, it answers an open knock if someone it's for has a saved message that's dated after it, which an earlier release didn't count. What someone wrote before they joined a household isn't its answer.
- A household's knock also ends when it sits out or the puzzle ends, and the organizer's when the job changes hands.
- Tonight shows everyone each open knock, and when its 48 hours end, rounded down to the minute. It tells everyone that the organizer is missing, and tells the organizer of a household that is. It has at most one notice for each household, and one for the organizer, with all that's said of them and the buttons that apply.
- The first to take a missing organizer's job wins, and it's otherwise like being handed it.

## Sitting out
- Sitting out is confirmed first. Tonight then marks the household "Sitting out", and says that the target allows for it. It can't say that it's ready, and is left out of the ready count and the notice about signing in.
- Its people can still watch, write and plan, and the next deal includes them if they stay.
- If they leave, the house keeps its bulbs. It keeps the name that they last gave it if the puzzle is still running then, and otherwise goes back to the name that it was dealt with.
- The planner shows its switches as fixed, and no hint, button or kept sketch moves them. A plan that would is refused, and a standing one that would lapses. "Find an experiment" goes once the other switches have nothing left to teach, which may be before the wiring is 100% untangled.
- With just two households in play, no button, card, mail or refusal offers sitting out. If one is missing, the organizer is told that they can wait for it, or give the puzzle up on Neighbors. Mail goes by how many are in play when it's sent.
