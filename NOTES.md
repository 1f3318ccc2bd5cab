# Notes

## Open questions
The brief is silent on these. Each says what the app does today.

- **What if the organizer stops playing?** They can hand the job over, but nobody can take it from them. The others would have to start a new street. That's also so if the organizer's account is disabled, or they hand over to someone whose account is. An organizer with no household isn't listed in Neighbors, so has no mark there.
- **What if a household stops playing?** Nobody may set its switches for it, so the organizer gives the puzzle up, removes the household and deals again.

## Rules that always hold
1. The target can always be made with the switches that were dealt. Each house is a different household's, and they can set every switch of it.
2. Only someone who lives in a household can set its switches. The organizer and the site's admins can't.
3. The notebook predicts a pattern only when past evenings determine it exactly, and does so whenever they do.
4. A street gets one look each evening, even if a new puzzle is dealt, and only its organizer can reveal it.
5. A look shows just what the switches make, as they were set at that moment. It's never changed afterward, unless the whole street is deleted.
6. Nobody sees the wiring until the puzzle is over, not even the organizer, and it never changes. Until then, nothing that anyone is sent depends on it, not even a refusal, except through the target and the saved looks. It doesn't come from a seed that could be guessed or worked out.
7. A switch only flips bulbs on other houses.
8. Nobody is moved into a household by someone else, and nobody lives in two on one street.
9. Only a street's organizer and the people who live on it can see anything of it. Someone with an invitation sees the names of the street, its organizer and the household that invited them.
10. A puzzle is solved when a look shows the target, and in no other way, so a prediction isn't enough. There's no look at a puzzle that's over.
11. One account can only add so much in a day, and every deal ends, since all streets share the server.
12. A puzzle is only dealt when every household has someone who can sign in and set its switches. The refusal names each household that doesn't.
13. The time that's given for the next look is the first moment that a look is allowed.

## Who may do what
- **A visitor** can read how to play, and practice on a pretend street.
- **Anyone with an account** can start a street, and is then its organizer.
- **The organizer** invites households, removes them, deals a puzzle, reveals each evening, gives a puzzle up, hands the job to a neighbor, and deletes the street. They may have a household too.
- **A neighbor** sets their household's switches, says that it's ready, renames it, invites housemates, and moves out.
- **Both** see everyone's switches and the notebook, and write messages and plans to the street.
- **The site's admins and staff** manage accounts, and have no rights on any street.

## Other rules
- An evening is a calendar day in the street's time zone that turns over at 4 a.m., so a look at 11:59 p.m. and one at 12:01 a.m. are the same evening. The organizer chooses the hour, and isn't made to wait for dusk.
- The notebook takes only two things for granted: the street is dark when every switch is off, and no switch flips a bulb on its own house. It doesn't reason from how the app tends to deal, or from the fact that the target can be made.
- It forecasts a house at a time. A house that the evenings don't determine exactly gets question marks, and there's a prediction for the street only when every house has one.
- Anyone may join the site, with a mailed code. Nothing limits what many accounts add together.
- A street has up to 12 households, and needs two for a puzzle. Each house has five bulbs, and every household gets the same number of switches, from two to four.
- Each switch flips two or three bulbs. Just one setting makes the target, and it has a switch on in every household.
- The street's link starts a new household. Only a household's own link lets someone into it, and only the people who live there see that. Either can be replaced, which ends the old one.
- A household that moves in during a puzzle watches until the next deal.
- A household that holds switches in the running puzzle can't be removed, and its last person can't move out.
- Neighbors marks someone whose account is disabled "Can't sign in", for that street alone. They still live where they did.
- If a household that holds switches is left with nobody who can sign in, Tonight says that it can't set them. They stay as they were, the looks go on, and enabling an account there undoes it all.
- A household's first person is whoever moved in before the others, even if the server's clock was put back, and they can remove the later ones. Whenever someone leaves a household, its link is replaced. The street's is replaced when a household is removed, or the organizer changes.
- "Ready" is only a signal, and each look clears it. The organizer needn't wait for it.
- A reveal is refused if a switch has moved since the organizer saw it, so that the one look isn't spent by surprise.
- The page and a refused reveal give the next look's date and hour on the street's clocks, and its year unless that's this one.
- If the server's clock is put back after a look, the next still waits until that look's evening is over, or a clock could buy extra ones.
- A street's time zone can't be changed, since that could buy a second look.
- A plan is only a suggestion, and each household still sets its own switches. The newest one stands until its evening is revealed.
- What someone sets in the planner stays in that tab, through a reload too, until the next look or deal.
- On a phone, the planner keeps its verdict and a compact forecast in view below the switches.
- Past evenings has the target as its first row, however it's sorted.
- The planner offers the answer only once past evenings prove it, and only to someone who asks.
- Names may repeat. So each message, and the standing plan, shows its author's present household beside their name, and marks today's organizer "Organizer". An author who has left the street is marked "Moved out". An organizer who has no household hasn't left it.
- The street shows its 50 newest messages. A message's author or the organizer can remove it.
- One account can add 500 messages, plans, streets and puzzles in all each day, counted in UTC. Past that it can still set switches, reveal and remove things.
- A sign-in lasts 30 days, which a large street's puzzle can outlast.
