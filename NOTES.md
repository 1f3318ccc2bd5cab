# Notes

## Open questions
There are none.

## Rules that always hold
1. The households in play can always make the target with the switches that they were dealt, and the others' as they were left. Each house is a different household's, and while it's in play they can set every switch of it.
2. Only someone who lives in a household can set its switches. The organizer and the site's admins can't, and nobody can once it sits out.
3. The notebook predicts a pattern only when past evenings determine it exactly, and does so whenever they do.
4. A street gets one look each evening, and its looks are at least 12 hours apart, even if a new puzzle is dealt or its time zone is changed. Only its organizer can reveal one.
5. A look shows just what the switches make, as they were set at that moment. It's never changed afterward, unless the whole street is deleted.
6. Nobody sees the wiring until the puzzle is over, not even the organizer, and it never changes. Until then, nothing that anyone is sent depends on it, not even a refusal, except through the saved targets and looks. It doesn't come from a seed that could be guessed or worked out.
7. A switch only flips bulbs on other houses.
8. Nobody is moved into a household by someone else, and nobody lives in two on one street.
9. Only a street's organizer and the people who live on it can see anything of it. Someone with an invitation sees the names of the street, its organizer and the household that invited them.
10. A puzzle is solved when a new look shows the target, and in no other way. A prediction isn't enough, and nor is a past look that matches a new target. There's no look at a puzzle that's over.
11. One account can only add so much in a day, and every deal ends, since all streets share the server.
12. A puzzle is only dealt when every household has someone who can sign in and set its switches. The refusal names each household that doesn't.
13. The time that's given for the next look is the first moment that a look is allowed, when all of its waits are over.
14. A household only sits out, and an organizer is only replaced, by their own choice or while they're missing. They're **missing** while their open knock is at least 48 hours old, or while none of them can sign in.
15. Sitting out lasts for the rest of the puzzle, and leaves at least two households in play.
16. Only sitting out changes a target. It becomes what the street would show with each household that sits out as it was left, and each other at its part of the dealt answer. Nobody learns anything of the new one until it's saved.
17. Only a street's organizer can change its time zone. Past evenings keep their dates, switches and lights, and a knock still runs out just 48 hours after it was made.
18. A knock never makes anyone missing once they've written to the street after it. Only someone that it's for can answer it.

## Who may do what
- **A visitor** can read how to play, and practice on a pretend street.
- **Anyone with an account** can start a street, and is then its organizer.
- **The organizer** invites households, removes them, deals a puzzle, reveals each evening, gives a puzzle up, knocks for another household that's in play, sits out one that's missing, hands the job to a neighbor who can sign in, corrects the street's time zone, and deletes the street. They may have a household too.
- **A neighbor** sets their household's switches, says that it's ready, sits it out, renames it, invites housemates, and moves out. They can knock for the organizer, with or without a puzzle, and take the job while the organizer is missing.
- **Both** see everyone's switches and the notebook, and write messages and plans to the street.
- **The site's admins and staff** manage accounts, and have no rights on any street.

## When someone stops playing
- Tonight shows everyone each open knock, and when its 48 hours end on the street's clocks. That's given to the minute, rounded down.
- Each person that a knock is for is mailed the street's name, that time and a link, if they can sign in. The knock stands even if mail fails. Mail is tried again for three days, unless the knock ends or they leave first.
- Knocking again is refused while the last knock is open, or under 48 hours old. That wait outlasts a new puzzle or a new organizer, so dealing again can't be used to pester someone.
- "Still here" answers every open knock that's for that person, and is refused if there's none. A message or a plan answers them all too, even if it's later removed. Setting a switch or "ready", either way, answers only their household's. Dealing, revealing or removing a household answers only the organizer's. Nothing that's refused is an answer, and a late answer counts until the street has acted.
- A knock that an earlier release left open is answered when the server starts, if someone it's for has a message that's dated after it. That release kept no trace of a removed message or household, so those don't count.
- A household's knock also ends when it sits out or the puzzle ends, and the organizer's when the job changes hands.
- Tonight tells everyone that the organizer is missing, and tells the organizer of a household that is. The first to take the job wins, and it's otherwise like being handed it.
- Tonight has at most one notice for each household, and one for the organizer, with all that's said of them and the buttons that apply.
- With just two households in play, neither can sit out, so no button offers it, and the knocking card, the mail and a refusal to let one leave don't speak of it. If one is missing, the organizer is told that they can wait for it, or give the puzzle up on Neighbors. Mail goes by how many are in play when it's sent.
- Sitting out is confirmed first. The switches stay as they are when it's saved, and count in every look.
- It keeps the wiring, the looks and the forecasts, and gives no extra look. Past evenings are scored against the new target.
- The planner shows those switches as fixed, and no hint, button or kept sketch moves them. A plan that would is refused, and a standing one that would lapses. "Find an experiment" goes once the other switches have nothing left to teach, which may be before the wiring is 100% untangled.
- Tonight marks the household "Sitting out", and says that the target allows for it. It can't say that it's ready, and is left out of the ready count and the notice about signing in.
- Its people can still watch, write and plan. If they leave, the house keeps its bulbs and the name that they last gave it. If they stay, the next deal includes them.

## Changing the time zone
- The organizer can change it at any time and as often as they like, to any name that a street can be started with.
- From then on Neighbors names it, the street's times are given on its clocks, and evenings turn over at 4 a.m. there. The puzzle, switches, ready marks, plan and links stay as they were. It doesn't answer a knock, and nobody is mailed.
- The next look waits until 4 a.m. has come since the last one, both on the clocks that it was made by and on today's, and until the evening has a later date. The 12 hours apply as well. So a UTC street that looks on March 1 at 3 p.m., and then changes to Asia/Tokyo, gets its next on March 2 at 1 p.m. there. Changing back restores the wait as it was.
- A look that was dated a day late doesn't give an evening back. A Chicago street in UTC that reveals on March 1 at 11 p.m. has used March 2, so once it's corrected, its next look is on March 3.
- A look from before zones could be changed has no saved time. The next waits for its evening to end in the zone that the street was started in, and for a later date, but not for 12 hours.

## Other rules
- An evening is a calendar day in the street's time zone that turns over at 4 a.m., so a look at 11:59 p.m. and one at 12:01 a.m. are the same evening. The organizer chooses the hour, and isn't made to wait for dusk.
- The 12 hours between looks are rounded up to a whole minute, so after a look at 8:30:20 p.m. the next is at 8:31 a.m. Neighbors mentions the 12 hours.
- The notebook takes only two things for granted: the street is dark when every switch is off, and no switch flips a bulb on its own house. It doesn't reason from how the app tends to deal, from the fact that the target can be made, or from how a target has changed.
- While a puzzle runs, the notebook names the switches that it knows nothing about on one line. Once it's over, each has a row with its true wiring.
- It forecasts a house at a time. A house that the evenings don't determine exactly gets question marks, and there's a prediction for the street only when every house has one.
- Anyone may join the site, with a mailed code. Nothing limits what many accounts add together.
- A street has up to 12 households, and needs two for a puzzle. Each house has five bulbs, and every household gets the same number of switches, from two to four.
- Each switch flips two or three bulbs. Just one setting makes the target, and it has a switch on in every household that's in play.
- The street's link starts a new household. Only a household's own link lets someone into it, and only the people who live there see that. Either can be replaced, which ends the old one.
- A household that moves in during a puzzle watches until the next deal.
- A household that's in play can't be removed, and its last person can't move out.
- Neighbors marks someone whose account is disabled "Can't sign in", for that street alone. They still live where they did.
- If a household that's in play is left with nobody who can sign in, Tonight says that it can't set them. They stay as they were, the looks go on, and enabling an account there undoes it all.
- A household's first person is whoever moved in before the others, even if the server's clock was put back, and they can remove the later ones. Whenever someone leaves a household, its link is replaced. The street's is replaced when a household is removed, or the organizer changes.
- "Ready" is only a signal, and each look clears it. The organizer needn't wait for it.
- A reveal is refused if a switch has moved or a household has sat out since the organizer saw it, so that the one look isn't spent by surprise.
- The page and a refused reveal give the next look's date and hour on the street's clocks, and its year unless that's this one.
- If the server's clock is put back after a look, the next still waits until that look's evening is over, or a clock could buy extra ones.
- A plan is only a suggestion, and each household still sets its own switches. The newest one stands until its evening is revealed.
- What someone sets in the planner stays in that tab, through a reload too, until the next look or deal. The planner then starts again from the real switches, even if it's open.
- In a high-contrast theme, light or dark, bulbs are on black. A lit one has its color, a dark one is an outline, and an unknown one is a question mark. A switch's lever is up and solid when it's on, and down and hollow when it's off, even if it's fixed.
- On a phone, the planner keeps its verdict and a compact forecast in view below the switches.
- Past evenings has the target as its first row, however it's sorted.
- The planner offers the answer only once past evenings prove it, and only to someone who asks.
- Names may repeat. So each message, and the standing plan, shows its author's present household beside their name, and marks today's organizer "Organizer". An author who has left the street is marked "Moved out". An organizer who has no household hasn't left it.
- The street shows its 50 newest messages. A message's author or the organizer can remove it.
- One account can add 500 messages, plans, streets and puzzles in all each day, counted in UTC. Past that it can still set switches, reveal, knock, sit out and remove things.
- A sign-in lasts 30 days, which a large street's puzzle can outlast.
