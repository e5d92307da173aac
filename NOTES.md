# Notes

## Rules that must always hold
Doors
- A door is in its area once, however its address is written (see "Addresses"). A different house number, block or floor is a different household.
- Once a household has a draw or a visit, or has ever been reported or closed, it can't be removed or changed to another door, so it can't be added again for a second draw.
- Every line of an accepted paste that isn't blank either becomes a household or is listed as left out.

The draw
- A household's draw happens once. If two volunteers submit together, one list is drawn from, and the other volunteer is told who was drawn.
- The server draws, and every listed adult has the same chance.
- Nobody can be substituted. Neither the list nor the draw can be changed, even by a coordinator, and answers are only saved for the person who was drawn.
- A household gives one set of answers, and nobody can edit them.

Visits and giving up
- A visit can't be logged for a time that hasn't begun, or under someone else's account.
- A household is closed as unreachable only after missed visits on a morning, an evening and a weekend, on three different dates. A Saturday morning counts as the morning or as the weekend, but not as both. If it has a draw, one missed visit also has to be on a later date than that, by Delhi's clock. That visit can be one of the three, and the others can be from before the draw or on its date.
- Only whoever logged a visit, while they're on the team, or a coordinator takes it back. That removes the visit alone, and never changes a draw, a status or any answers. An unreachable household keeps every visit that closing it needs.

Unfinished interviews
- An unfinished interview is never lost just because a session ended, and is never shown to a visitor or another account.

Figures that can be published
- A door becomes "Not a home" only on the word of two different accounts, and never once it has a draw. Nobody confirms their own report, even a coordinator.
- In every chart, each interview counts toward exactly one bar, with exactly its weight.

Who may see and do what
- A **visitor** sees only the sign-in form. Nobody can join without an invitation, since the app knows when homes are empty.
- A **volunteer** sees only the areas whose team they're on. There they add households, list adults, log missed visits, book return visits, interview, report doors that aren't homes, and close households. They can't read answers, even ones that they took down, and they're never sent anyone else's email address.
- A **coordinator** can do all of that in every area. Only a coordinator sees the answers and the campaign's progress, sets up areas and teams, invites and disables people, reopens a household, and erases answers.

## Other rules
Addresses
- Whether they're added, pasted or corrected, addresses are one door if they differ only in case, in spaces and punctuation that aren't between two digits, in "H.No.", "HNo", "House", "Flat", "No" or "Number", or in how a number or a floor is written. The first to the tenth floor may be in digits, words or Roman numerals, and GF, FF and SF are the ground, first and second. README.md says when an H or an I is only a letter, and gives the other limits.
- Adding a door that's there opens its household, which keeps the spelling that came first.
- An address can be corrected to another spelling of its door, even after the draw. One that's changed to another door has a new link, and anything that a teammate sends from the old one is refused.
- A paste's result says how many households were added. It gives each line that was left out, in order, with its number, its text and the address that it was taken for. Blank lines have numbers too, and a repeat of an earlier line is listed like any other. It stays, even through a reload, until it's closed, or its tab is, or they sign out.

Drawing and interviewing
- A list has 1 to 20 adults, whose nicknames differ. Each has up to 40 characters, without the spaces around it.
- An interview asks the six questions in share/questions.stet.
- An unfinished interview stays on the volunteer's phone until it's saved or discarded, they press "Sign out" on that phone, the household's screen or its interview screen tells them that it has declined or answered, or six months pass. Nothing else erases it, including a new password, someone else signing in and out, or closing the household as unreachable.
- The consent box is empty whenever a volunteer comes to the interview screen, by any route, including signing in again over it. Switching language, a save that fails for lack of signal, or a look at another app leaves the tick.

Visits
- The morning is 6 to noon, the afternoon is noon to 5, and the evening is 5 to 9, by Delhi's clock. The weekend is Saturday and Sunday, and holidays don't count.
- A missed visit can be logged up to 7 days late, but not for a date before the household was added. The history marks one that's logged on a later date.
- Two volunteers who log the same part of the same day are logging one visit, so the second is told that it's there. The part of the day in which the draw is made can have one visit before it and one after.
- A missed visit can be taken back at any time, from an open or a closed household, and then counts nowhere. Of two people who take it back together, the second is told that it's already gone. One that an unreachable household needs has the button too, and the refusal says that a coordinator has to reopen it first. If an earlier release closed it with no visit on a later date than its draw, it needs only its morning, evening and weekend.
- The suggested time is a kind that hasn't been tried, of six: a morning, an afternoon or an evening, on a weekday or a weekend. Among those it prefers one at which a miss would leave the fewest visits to make before closing, then a new part of the day, then the soonest. It's within a week, and never on a date that already has a missed visit.
- A volunteer can book the next visit, up to 30 days ahead, and that replaces the suggestion. A household has one booking, which anyone on the team can cancel. It lapses when its time is over, when a visit is logged for that time, or when the household is closed.

Closing and reopening
- A household that says no is closed as *declined*, at any time while it's open, and is counted apart from *unreachable*.
- A reopened household keeps its draw and its visits.
- Someone who was drawn, and turns up after being closed as unreachable, can still be interviewed. A household that declined has to be reopened first.
- Erasing a household's answers, as when they take back their consent, closes it as declined. If it's then reopened, the person who was drawn can answer afresh. Erased answers can stay in the server's files for a day, and in any backup that was made before then.

Doors that aren't homes
- Its team or a coordinator can report an open household that has no draw as "Empty", "Shop or office" or "No such door". It has one report at a time, and a second reporter is told who made it.
- While its report waits, a household is at the stage "To be checked", whatever its visits, and is otherwise like any open one. Visits counts these, links to them, and plans them like any visited door. Afterwards its stage goes by its visits again, so it's "Not visited" if it has none.
- Anyone else who's on the team or a coordinator can confirm the report, which closes it as "Not a home" with no missed visits needed. Any of them, or the reporter while they're on the team, can dismiss it. Both apply only to the report that the person saw.
- A draw, or closing it another way, also ends the report. No report comes back when a household is reopened.
- The history shows each report, confirmation and dismissal, with who and when.

Charts and counts
- Each chart says whether it counts adults or households. A bar shows its choice's share of the weight, "Can't say" included, and in brackets its number of interviews. Percentages are whole, with halves rounded up. A share of nothing is 0%.
- A chart's effective size is the square of the weights' sum, divided by the sum of their squares. Its margin is 98 divided by the square root of that size, rounded up, as in "±18 points". Below a size of 30, it says "Too few to quote" instead, and keeps its bars.
- Only the chosen area's interviews count. In "What going back changed", each side has its own shares and margin.
- Whether an interview "took a return visit" goes by the missed visits that haven't been taken back. Answers that are given afresh after an erasure go by when the new ones were saved.
- For the chosen area, Answers says "3 of 8 homes answered (38%)", or else "No homes to count". Every household is a home, open or closed, unless it's "Not a home".
- Progress gives "Not a home" its own count, with no percentage, and draws those doors as outlines. Its other totals and percentages of households leave them out, overall and by area.
- The table of work counts each "Not a home" for the person whose report was confirmed, until it's reopened, and each missed visit there for whoever made it.
- The spreadsheet has no column for addresses or nicknames. It has each household's number of adults, for weighting, and says whether its interview took a return visit.

People and lists
- Names may repeat. The team picker's choices and members, and the table of work, show each person's email address with their name. The picker searches by either.
- A search has up to 250 characters, and a list of households is filtered by up to 1,000 choices.
