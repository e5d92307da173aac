# Reviews

## 8 January 2027, of f180965

### What was tried
- **The built server:** about 50 sets of addresses, nicknames in Hindi, extreme dates and page numbers, formulas in the spreadsheet, a visitor, eight draws at once, a repeated request, and a kill and restart. With 20,000 households and 2,000 interviews, each screen's query took under 0.2 s. 4,000 draws from three adults came out 1,312, 1,361 and 1,327.
- **Scenes, some in Chromium:** interrupted interviews, taking back a visit with a lost reply or during a teammate's change, two people editing one household, two coordinators demoting each other, invitations, a disabled volunteer, renaming an area, and erased answers leaving the files within a day.

There are five bugs. None is in taking back a visit, and no proved rule was broken. Unless it says otherwise, each starts from the campaign in src/campaign.tests, on Monday 1 March at 2:30 pm.

### Bugs, worst first

**1. A third-floor door gets two draws if one space is left out.**
- Input: in one area, add "B-14, Third floor" and "B-14 Thirdfloor", and draw at each. "B14thirdfloor" and "B-14 Thirdflr" aren't matched either.
- Right: one household and one draw. By NOTES.md, addresses that differ only in spaces and punctuation are one door. "Secondfloor", "Fourthfloor" and "threefloor" are all matched. README.md says that "TH can end any number", but not that a floor's word can be misread.
- Seen: two households, and both draws were accepted.

**2. A household's answers stay on a volunteer's phone after she's shown that it has declined or answered.**
- Input: Asha draws at B-14, answers the six questions and types "The dump burns", without saving. Ravi closes B-14 as declined. Her interview screen changes to "This household has been closed as declined." She taps Visits, and closes the tab.
- Right: the answers are gone. By NOTES.md, an unfinished interview is erased "when they see that the household has declined or answered".
- Seen: two days later they're still in the phone's storage. Once the coordinator reopens B-14, her interview form has all six answers and the comment filled in. It's the same if Ravi saves an interview instead, and the coordinator later erases that and reopens the household.

**3. Consent stays ticked through a reload, even on the next day.**
- Input: Asha draws, starts the interview, ticks "I'm speaking to …, who agrees" and answers the questions. She reloads the page, at once or at 10 the next morning, and presses "Save answers".
- Right: the box is empty, and nothing is saved until it's ticked. By NOTES.md, an interview stays "through a reload or a closed tab, but consent has to be ticked again".
- Seen: the box is still ticked, and the interview is saved. Back keeps the tick too. A closed tab or a link clears it.

**4. The suggested time doesn't count toward closing, though another untried time would.**
- Input: visits are missed on Monday 1 March in the morning, Tuesday 2 in the evening and Saturday 6 in the afternoon. At 10 am on Monday 8, Asha draws. All that closing still needs is "A visit on a later date than the draw".
- Right: Tuesday 9 in the afternoon. By NOTES.md, the suggestion prefers an untried time "that counts toward closing", ahead of the soonest.
- Seen: Monday 8 in the afternoon. She goes then and misses them, and the household still can't be closed. Its next suggestion is Saturday 13.

**5. Renaming an area empties the screens that are showing it.**
- Input: Okhla has an interview and a return visit that's due. Asha has Visits open at /visits?area=Okhla, and the coordinator has Answers open at /answers?area=Okhla. Okhla is renamed "Okhla Vihar".
- Right: the screens still show that area, or say that it can't be found. Nothing about its households has changed.
- Seen: Visits has 0 for every day, and "Nothing is planned". Answers says "No homes to count" and "0 interviews", even after a reload. The only sign is a blank area picker.

### For the owner to decide
README.md or NOTES.md allows each of these. They were tried, and could do harm.
- **One door gets two draws,** with no warning, when it's written as "B-14, Floor 2" and "B-14, 2nd floor", as "Phase II" and "Phase 2", or as "Tower H, No. 14" and "Tower H, 14". These are likelier than bug 1. Should the app match them, or warn of a near match?
- **Two doors become one household,** so one home is never drawn from: "Flat 3, Floor 1" and "3rd floor, Flat 1", or "House 3, Flat 2" and "Flat 3, House 2". Should a coordinator be able to overrule a match?
- **An interview that waits 61 minutes for a signal counts as a return visit,** though nobody went back. Unlike a mistaken visit, that can't be put right in the published figures.
- **A mistaken visit that closing as unreachable needed can't be taken back** until a coordinator reopens the household. This is the open question in NOTES.md. The refusal is clear.
- **Someone who was unreachable, turns up and says no can't be recorded as declined** by the volunteer. They count as unreachable until a coordinator reopens the household.
- **A visit can be logged for hours before its household was added.** B-14 was added at 2:30 pm, and a visit for that morning was accepted as the morning that closing needs.
- **A disabled volunteer's booking stays,** for up to 30 days. The team is told that Ravi is going, and gets no suggestion until someone cancels it.
- **Erasing answers changes the table of work.** The volunteer loses the interview, and the coordinator gains a "Declined".
