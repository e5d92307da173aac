# Reviews

## 8 January 2027, of f180965

### What was tried
- **The built server:** about 50 sets of addresses, nicknames in Hindi, extreme dates and page numbers, formulas in the spreadsheet, a visitor, eight draws at once, a repeated request, and a kill and restart. With 20,000 households and 2,000 interviews, each screen's query took under 0.2 s. 4,000 draws from three adults came out 1,312, 1,361 and 1,327.
- **Scenes, some in Chromium:** interrupted interviews, taking back a visit with a lost reply or during a teammate's change, two people editing one household, two coordinators demoting each other, invitations, a disabled volunteer, renaming an area, and erased answers leaving the files within a day.

There are five bugs. None is in taking back a visit, and no proved rule was broken. Unless it says otherwise, each starts from the campaign in src/campaign.tests, on Monday 1 March at 2:30 pm.

### Bugs, worst first

**1. A third-floor door gets two draws if one space is left out.**
- Input: in one area, add "B-14, Third floor" and "B-14 Thirdfloor", and draw at each. "B14thirdfloor" and "B-14 Thirdflr" aren't matched either.
- Right: one household and one draw. By NOTES.md, addresses that differ only in spaces and punctuation are one door. "Secondfloor", "Fourthfloor" and "threefloor" are all matched. README.md says that "TH can end any number", but not that a floor's word can be misread.
- Seen: two households, and both draws were accepted.

**2. A household's answers stay on a volunteer's phone after she's shown that it has declined or answered.**
- Input: Asha draws at B-14, answers the six questions and types "The dump burns", without saving. Ravi closes B-14 as declined. Her interview screen changes to "This household has been closed as declined." She taps Visits, and closes the tab.
- Right: the answers are gone. By NOTES.md, an unfinished interview is erased "when they see that the household has declined or answered".
- Seen: two days later they're still in the phone's storage. Once the coordinator reopens B-14, her interview form has all six answers and the comment filled in. It's the same if Ravi saves an interview instead, and the coordinator later erases that and reopens the household.

**3. Consent stays ticked through a reload, even on the next day.**
- Input: Asha draws, starts the interview, ticks "I'm speaking to …, who agrees" and answers the questions. She reloads the page, at once or at 10 the next morning, and presses "Save answers".
- Right: the box is empty, and nothing is saved until it's ticked. By NOTES.md, an interview stays "through a reload or a closed tab, but consent has to be ticked again".
- Seen: the box is still ticked, and the interview is saved. Back keeps the tick too. A closed tab or a link clears it.

**4. The suggested time doesn't count toward closing, though another untried time would.**
- Input: visits are missed on Monday 1 March in the morning, Tuesday 2 in the evening and Saturday 6 in the afternoon. At 10 am on Monday 8, Asha draws. All that closing still needs is "A visit on a later date than the draw".
- Right: Tuesday 9 in the afternoon. By NOTES.md, the suggestion prefers an untried time "that counts toward closing", ahead of the soonest.
- Seen: Monday 8 in the afternoon. She goes then and misses them, and the household still can't be closed. Its next suggestion is Saturday 13.

**5. Renaming an area empties the screens that are showing it.**
- Input: Okhla has an interview and a return visit that's due. Asha has Visits open at /visits?area=Okhla, and the coordinator has Answers open at /answers?area=Okhla. Okhla is renamed "Okhla Vihar".
- Right: the screens still show that area, or say that it can't be found. Nothing about its households has changed.
- Seen: Visits has 0 for every day, and "Nothing is planned". Answers says "No homes to count" and "0 interviews", even after a reload. The only sign is a blank area picker.

### For the owner to decide
README.md or NOTES.md allows each of these. They were tried, and could do harm.
- **One door gets two draws,** with no warning, when it's written as "B-14, Floor 2" and "B-14, 2nd floor", as "Phase II" and "Phase 2", or as "Tower H, No. 14" and "Tower H, 14". These are likelier than bug 1. Should the app match them, or warn of a near match?
- **Two doors become one household,** so one home is never drawn from: "Flat 3, Floor 1" and "3rd floor, Flat 1", or "House 3, Flat 2" and "Flat 3, House 2". Should a coordinator be able to overrule a match?
- **An interview that waits 61 minutes for a signal counts as a return visit,** though nobody went back. Unlike a mistaken visit, that can't be put right in the published figures.
- **A mistaken visit that closing as unreachable needed can't be taken back** until a coordinator reopens the household. This is the open question in NOTES.md. The refusal is clear.
- **Someone who was unreachable, turns up and says no can't be recorded as declined** by the volunteer. They count as unreachable until a coordinator reopens the household.
- **A visit can be logged for hours before its household was added.** B-14 was added at 2:30 pm, and a visit for that morning was accepted as the morning that closing needs.
- **A disabled volunteer's booking stays,** for up to 30 days. The team is told that Ravi is going, and gets no suggestion until someone cancels it.
- **Erasing answers changes the table of work.** The volunteer loses the interview, and the coordinator gains a "Declined".

## 8 January 2027, of 5cb67e6

This looked where the review above didn't. The code is the same, so its five bugs are still open.

### What was tried
- **The built server:** upgrading from two earlier releases, a saved file cut short, two servers on one folder, an ADMIN_EMAIL that's taken, odd email addresses, 12 odd pastes, addresses in Hindi, and the spreadsheet with Hindi, quotes and line breaks. With 10,000 households that each had a draw and 1 to 6 missed visits, Visits, Progress and a search each took under 0.2 s.
- **Scenes, some in Chromium:** sessions that end, 16 interrupted saves of an interview, a reload with a long list of adults, Back during a question, odd area names, searches, the team picker on a bad network, a coordinator who's demoted with Answers open, screens left open for days, a phone in another time zone, long text on a small phone, and 600 random steps.

There are two more bugs, and no proved rule was broken. Each starts from the campaign in src/campaign.tests, where Asha signs in on Monday 1 March at 2:30 pm.

### Bugs, worst first

**1. An unsaved interview is erased when the volunteer's session ends, though she never signed out.**
- Input: on 31 March at 2 pm, Asha draws at B-14, answers the six questions, types "The dump burns" and ticks consent. She presses "Save answers" with no signal, and closes the tab. An hour later she opens the interview. Her session has ended, as each does 30 days after signing in, so she signs in again.
- Right: the answers are there to save. By NOTES.md, an interview stays "through a reload or a closed tab", and is erased when it's saved or discarded, "when they sign out", when they see that the household has declined or answered, or after six months. None of those happened.
- Seen, in Chromium too: the form is empty, the answers are gone from the phone, and B-14 is still open. She's only told "Your last change may not have been saved before you left. Please check." It's the same on any day if she changes her password on a laptop and then reloads the phone. They do survive if she signs in at the "Your session has ended" dialog without a reload, but that dialog's "Forgot your password?" erases them.

**2. A paste of 251 addresses is refused for not being "1 to 500 addresses".**
- Input: under "Paste a list", enter L-0 to L-250 with a blank line between each, as text from a document often has.
- Right: 251 households, or else a message that blank lines count toward the limit. NOTES.md allows blank lines, and 251 is within the limit that the form gives.
- Seen: "Enter from 1 to 500 addresses.", and none is added. Nothing is lost, but the message doesn't say what to change.

### For the owner to decide
No rule forbids these. They were tried, and could do harm.
- **Several names in one field are drawn as one adult, for good.** With "Dadi, Pinky and Chhotu" as Adult 1, the question reads "You've listed Dadi, Pinky and Chhotu", which is one comma away from what three fields give. The screen then says "Ask for Dadi, Pinky and Chhotu", from a list of 1. Should the question give the number of adults?
- **"Add household" ignores the area that's on the screen.** Ravi is on two teams, and has narrowed Visits to Rohini, where C-1 has a draw. The form starts at Okhla, and unless he notices, C-1 becomes a second household there, ready for another draw. The form also forgets his last area at a reload.
- **Nothing reminds a volunteer of an interview that didn't save.** Once she has left its screen, Visits says "Ask for Chhotu", and her team is sent back there. Signing out then erases the answers without asking first.
- **Logging a visit cancels a booking for that part of the day, without saying so.** At 5:10 pm Asha is told "back at 8", books this evening, and then logs the missed visit. The screen goes from "You're going" to "Try next", tomorrow morning. A visit that's logged on the wrong door cancels a teammate's booking too, and taking it back doesn't restore that.
- **Going back to check a report counts as a first visit.** Asha reports B-14 as "Empty" on Monday. On Wednesday Ravi finds someone in, draws and interviews. "What going back changed" has them at the first visit, and the spreadsheet says "No".
- **A visit that's logged late on its own date isn't marked.** A morning visit that's logged at 8:30 pm looks like any other in the history, so a coordinator can't tell.
- **A search misses a door under spellings that are the same door.** "RZ-14" doesn't find "R.Z. 14", "H. No. B-14" doesn't find "B-14", and neither "C-9, SF" nor "C-9, II floor" finds "C-9, 2nd floor".
- **Addresses in Hindi get none of the help that English ones do.** "मकान नं. 14", "मकान नंबर 14" and "मकान 14" are three households, and "B-14, दूसरी मंज़िल" and "B-14, दूसरी मंजिल" are two.
- **Matching more spellings can stop a server that has data.** On data from d3f9bf8 with draws at both "C Block, 14" and "C Block, H.No. 14", today's release doesn't start. It changes nothing, and says to mend or remove them in the old release, which refuses to remove a visited door. No campaign had data at that ticket, but this will matter for the earlier review's bug 1 if one has now.
