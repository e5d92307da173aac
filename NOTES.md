# Notes

## Open questions
None.

## Rules that must always hold
The draw
- A household's draw happens once. If two volunteers submit together, one list is drawn from, and the other volunteer is told who was drawn.
- The server draws, and every listed adult has the same chance.
- Nobody can be substituted. Neither the list nor the draw can be changed, even by a coordinator, and answers are only saved for the person who was drawn.
- A door is in its area once, and gets one draw, in whichever of the ways below its address is written, and however its floor is spaced. Once it has a draw or a visit, or has ever been reported, it can't be removed or changed to another door, so it can't be added again for a second draw.
- A different house number, block or floor is a different household.
- Every line of an accepted paste that isn't blank either becomes a household or is reported.
- A household gives one set of answers, and nobody can edit them.

Giving up
- A household is closed as unreachable only after three missed visits on three different dates: one on a morning, one on an evening and one on a weekend. A Saturday morning counts as the morning or as the weekend, but not as both.
- Nobody who was drawn is given up on until a visit on a later date than their draw, by Delhi's clock, has missed them. Visits from before the draw, or on its own date, can still be the morning, the evening or the weekend.
- While a household is closed as unreachable, no visit is taken back that either of those two rules needs.
- A visit can't be logged for a time that hasn't begun, or under someone else's account.

Taking back a visit
- Only whoever logged a visit, or a coordinator, takes it back.
- Taking back a visit removes that visit alone, and never changes a draw or any answers.

Unfinished interviews
- An unfinished interview is never lost just because a session ended, and is never shown to a visitor or another account.

Figures that can be published
- A door becomes "Not a home" only on the word of two different accounts, and never once it has a draw. Nobody confirms their own report, even a coordinator.
- In every chart, each interview counts toward exactly one bar, with exactly its weight.

Who may see and do what
- A **visitor** sees only the sign-in form. Nobody can join without an invitation, since the app knows when homes are empty.
- A **volunteer** sees only the areas whose team they're on. There they add households, list adults, log missed visits, book return visits, interview, report doors that aren't homes, and close households. They can't read answers, even ones that they took down, and they're never sent anyone else's email address.
- A **coordinator** can do all of that in every area. Only a coordinator sees the answers and the campaign's progress, sets up areas and teams, invites and disables people, reopens a household, and erases answers.

## Other rules
- Addresses are one door if they differ only in case, in spaces and punctuation that aren't between two digits, in "H.No.", "HNo", "House", "Flat", "No" or "Number", or in how a number or a floor is written. This holds for adding one address, adding many and correcting one. README.md gives the limits.
- Where a block's or pocket's name comes just before "Block" or "Pocket", an "H.No." after that word only means "house number", however it's spaced or punctuated. Otherwise an H straight after that word is its name. An H that no "No" follows is always kept.
- Such a name is one or two letters that aren't part of a longer word, with or without a number after them, as in "C", "R.Z." or "C-2". It doesn't count if it already names an earlier block or pocket, as in "Block C, Pocket H, No. 14". Nor do GF, FF, SF and "No", which keep their meanings.
- The first to the tenth floor may be written in digits, words or Roman numerals. GF, FF and SF are the ground, first and second floors. A letter such as I or V that doesn't name a floor is only a letter.
- Adding a door that's there opens its household, which keeps the spelling that came first. An address can be corrected to another spelling of its door, even after the draw.
- Before any visit or report, it can be changed to another door. It then has a new link, and anything that a teammate sends from the old one is refused.
- A paste's report says how many households were added. It gives each line that was left out, in order, with its number, its text and the address that it was taken for. Blank lines have numbers too, and a repeat of an earlier line is reported like any other. It stays, even through a reload, until it's closed, or its tab is, or they sign out.
- The morning is 6 to noon, the afternoon is noon to 5, and the evening is 5 to 9, by Delhi's clock. The weekend is Saturday and Sunday, and holidays don't count.
- A household that says no is closed as *declined*, at any time while it's open, and is counted apart from *unreachable*.
- Households that were closed as unreachable before that took a visit on a later date than the draw stay closed. They have to keep their morning, evening and weekend, and any other visit can be taken back.
- An interview asks the six questions in share/questions.stet.
- An unfinished interview stays on the volunteer's phone, through a reload, a closed tab, the end of their session, or someone else signing in and out. It's erased when it's saved or discarded, when they press "Sign out" on that phone, as soon as the household's screen or its interview screen tells them that it has declined or answered, or after six months. Choosing a new password doesn't erase it, and nor does closing the household as unreachable.
- The consent box is empty whenever a volunteer comes to the interview screen, by any route, including signing in again over it. Switching language, a save that fails for lack of signal, or a look at another app leaves the tick.
- The suggested time is a kind that hasn't been tried, of six: a morning, an afternoon or an evening, on a weekday or a weekend. Among those it prefers one that counts toward closing, then a new part of the day, then the soonest. It's within a week, and never on a date that already has a missed visit.
- A time counts toward closing when a miss then would leave fewer visits still to make, counting the one on a later date than the draw. One visit can be both that and the morning, the evening or the weekend.
- A volunteer can book the next visit, up to 30 days ahead, and that replaces the suggestion. A household has one booking, which anyone on the team can cancel. It lapses when its time is over, when a visit is logged for that time, or when the household is closed.
- A missed visit can be logged up to 7 days late, but not for a date before the household was added. The history shows that it was logged late.
- Two volunteers who log the same part of the same day are logging one visit, so the second is told that it's there. The part of the day in which the draw is made can have one visit before it and one after.
- A missed visit can be taken back at any time, from an open or a closed household, by a coordinator or by whoever logged it while they're on the team. It then counts nowhere, and a closed household stays closed. Of two people who take it back together, the second is told that it's already gone.
- An unreachable household's visit can be taken back if those that are left would be enough to close it. The others have the button too, and the refusal says that a coordinator has to reopen it first.
- Names may repeat. The team picker's choices and members, and the table of work, show each person's email address with their name. The picker searches by either.
- A search has up to 250 characters, and a list of households is filtered by up to 1,000 choices.
- A list has 1 to 20 adults, whose nicknames differ.
- Someone who was drawn, and turns up after being closed as unreachable, can still be interviewed. A household that declined has to be reopened first.
- A closed household takes no draw and no new visit. A reopened household keeps its draw and its visits.
- Erasing a household's answers, as when they take back their consent, closes it as declined. If it's then reopened, the person who was drawn can answer afresh. Erased answers can stay in the server's files for a day, and in any backup that was made before then.
- An interview "took a return visit" if its household has any missed visit that hasn't been taken back, or if it was saved an hour or more after the draw. Answers that are given afresh after an erasure go by when the new ones were saved.
- The spreadsheet has no column for addresses or nicknames. It has each household's number of adults, for weighting, and says whether its interview took a return visit.

Doors that aren't homes
- Its team or a coordinator can report an open household that has no draw as "Empty", "Shop or office" or "No such door". It has one report at a time, and a second reporter is told who made it.
- A reported household stays open, at the stage "To be checked", whatever its visits. Visits counts these, links to them, and plans them like any visited door. It can still be visited, booked, drawn from and closed in the other ways.
- Anyone else who's on the team or a coordinator can confirm the report, which closes it as "Not a home" with no missed visits needed. Any of them, or the reporter, can dismiss it. Both apply only to the report that the person saw. A reporter who has been taken off the team can't dismiss their report.
- A draw, or closing it another way, also ends the report. No report comes back when a household is reopened.
- Once its report has ended, an open household's stage goes by its visits again, so it's "Not visited" if it has none.
- The history shows each report, confirmation and dismissal, with who and when.

Charts and counts
- An interview's weight is the number of adults on its list, except in the cooking question, where it's 1. Each chart says whether it counts adults or households.
- A bar shows its choice's share of the weight, "Can't say" included, and in brackets its number of interviews. Percentages are whole, with halves rounded up. A share of nothing is 0%.
- A chart's effective size is the square of the weights' sum, divided by the sum of their squares. Its margin is 98 divided by the square root of that size, rounded up, as in "±18 points". Below a size of 30, it says "Too few to quote" instead, and keeps its bars.
- Only the chosen area's interviews count. In "What going back changed", each side has its own shares and margin.
- For the chosen area, Answers says "3 of 8 homes answered (38%)", or else "No homes to count". Every household is a home, open or closed, unless it's "Not a home".
- Progress gives "Not a home" its own count, with no percentage, and draws those doors as outlines. Its other totals and percentages of households leave them out, overall and by area.
- The table of work counts each "Not a home" for the person whose report was confirmed, until it's reopened. Missed visits to such a door still count for whoever made them.
