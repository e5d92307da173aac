# Ask the Right Resident

This app runs a doorstep survey of smoke and dust, for a Delhi clean air campaign. Whoever opens the door is often the one who stays home most. So a volunteer lists the household's adults, and the server draws one of them to interview. The app then suggests return visits, at times that haven't been tried, until that person is reached.

Volunteers use it on their phones. A coordinator sees how many households remain open, what people answered, and what going back changed. The questions are in English and Hindi, but no speaker has checked the Hindi.

## A first survey
You need Stet, and Node 22.15 or later. Start the server from this folder. The two settings give it its first account, which is a coordinator's.

    ADMIN_EMAIL=you@example.com ADMIN_PASSWORD=a-long-password stet run --watch

A coordinator can do all that a volunteer does, so you can try this alone. Do it between 6 am and midnight in Delhi, since step 5 is refused until that day's morning has begun.

1. **Sign in** at http://127.0.0.1:8081, with that email address and password.
2. **Add an area.** Go to "Areas", type `Okhla`, and press "Add area".
3. **Add a household.** Go to "Households", and press "Add household". Type `B-14` under "House, lane and floor", and press "Add and open".
4. **Draw an adult.** Type `Dadi`, `Pinky` and `Chhotu`, one to a field. Press "Draw one", and then "Yes, draw". The screen says whom to ask for, and nobody else can answer in their place.
5. **Log a missed visit,** since that person is out. Press "Log a missed visit", choose "The person we need was out", and press "Log visit". Under "Try next", the screen suggests another date and time.
6. **Interview them,** as if you had come back. Press "Start the interview", and tick the box that says that they agree. Choose "Burning garbage" for the first question, and anything for the other five. Press "Save answers".
7. **Read the answers.** Go to "Answers". It says "1 of 1 home answered (100%)" and "1 interview, of which 1 took a return visit." In the first chart, "Burning garbage" has "100% (1)". Each chart says "Too few to quote" until it has enough interviews for a margin of error.

In a real campaign, invite volunteers under "People", and put them on an area's team under "Areas". `stet run` prints the invitations in place of mailing them. "Visits" then shows each team where to go back, and "Progress" shows you how many households remain open. A household can also be closed because it declined, because enough visits have missed it, or because two people agree that it isn't a home.

## What's proved
The proofs are about the server. They take Stet's libraries on trust, including its store, its random numbers and its word for who is signed in. "What's only tested" says where each of them stops.

### For every change that's saved
These also hold for a mutation that's added later, and are checked again as each change is saved (src/rules.stet). They say nothing of rows that an earlier release saved.
- A household's draw, with its list of adults, is never changed or removed.
- A household never turns into another door. While it has a draw or a visit, or once it has ever been reported, it can't be removed.
- Answers are saved only under the nickname that was drawn, never while the household is closed as declined, and are never edited. A household counts as interviewed just while it has answers.
- A household becomes unreachable only with missed visits on a morning, an evening and a weekend, on three different dates. If it has a draw, it also needs a missed visit on a later date than the draw, by Delhi's clock.
- While a household is unreachable, it never loses a visit that closing it needs. If an earlier release closed it without the later visit, it keeps the other three.
- A door becomes "Not a home" only if it has no draw, and a report is waiting that another account made.
- A door has one report at a time, which waits only while its household is open and has no draw. No report is rewritten, erased or brought back.
- A draw, a visit, a report and a dismissal each record when they were saved, and by which account.
- A visit is never logged for a time that hasn't begun.
- A visit is marked as coming after the draw just when the draw was saved first, and was made before the visit's morning, afternoon or evening ended.
- A closed household gets no draw and no new visit. Its visits can be taken back one at a time, and the others stay as they were.
- Only whoever logged a visit, or a coordinator, takes it back.
- Only its area's team or a coordinator changes a household, and it's always saved under its own area.
- Only a coordinator reopens a household, erases answers, changes areas and teams, or sets someone else's name.

### Of today's code
A mutation or a query that's added later isn't held to these.
- The draw takes one random number below the size of the list, which has every nickname that was sent. The adult at that place is the one who is saved.
- These requests are accepted just when the rules above and in NOTES.md allow them: saving a draw from a valid list, logging a visit, taking one back, closing as unreachable, saving an interview, and making, confirming or dismissing a report (src/acceptance.stet). Confirming and dismissing apply only to the report that the request names.
- A visit can be taken back from an open or a closed household, unless it's closed as unreachable and needs that visit. That removes the named visit, and changes nothing else that's saved.
- An interview is saved with the answers that were sent. As it's saved, it counts as a return visit just when its household has a missed visit, or the draw was an hour or more before.
- Each interview that a chart is given counts toward exactly one bar. Its weight is the number of adults that it's given with, or 1 for cooking. Each bar's percentage is its share of the weight, with halves rounded up. The margin is rounded up exactly, and is withheld just when the effective size is below 30 (src/charts.stet).
- An accepted paste adds as many households as it says. Those and the lines that it lists as left out add up to the number of lines that aren't blank.
- Visits on just two dates, or only on weekdays, are never enough to close a household as unreachable. Nor is the visit that made the draw: it takes another, in a part of a day that began over six hours later.
- The morning, the afternoon and the evening begin and end at their hours in Delhi.
- A suggestion is never for a date that has a missed visit, or for a time that's over. It's untried whenever one of the times on offer is.
- A saved household is read only for its area's team or a coordinator, and saved answers only for a coordinator. The compiler checks that a query has no other way to read either.
- What a household answered makes no difference to any of a volunteer's five queries. Nor does it change the reply to fourteen of their mutations, or what those save outside the answers (src/privacy.stet). The proof doesn't cover timing, or an unfinished interview on a phone. Its team does see that a household has answered.

## What's only checked at run time
- No two households have the same door's key, which a unique index checks on each change.
- A new release doesn't start if a saved household is under the wrong area, or if its answers and its status disagree. No test starts one on such rows.
- Stet's server keeps visitors out, and keeps volunteers from the exports that take `Staff`. The tests check which exports those are.

## What's only tested
Everything else is only tested. That includes bookings, invitations, the response rate and every other count, the spreadsheet, and whether the page sends what a person entered and shows what was saved.

### Where the proofs stop
Each of these is close to something that's proved, but is only tested.
- Within the limits below, two spellings of an address are recognized as one door, so that the door has one household and one draw.
- Only valid lists of adults are drawn from, and the household's screen names the person who was drawn.
- The requests that aren't listed above are accepted when they should be.
- An accepted visit is saved as it was entered, beside the earlier ones. An accepted closing leaves the household unreachable.
- A visit that's taken back is gone from the history, the table of work, the charts and the spreadsheet. Whether its interview took a return visit is then worked out afresh.
- A chart is given the right interviews, each with the number of adults from its draw. Return visits are added up rightly for the charts and the spreadsheet.
- A paste adds and leaves out the right lines, with the right addresses.
- The app knows which date it is in Delhi. That's proved only for the visit on a later date than the draw.
- The right times are on offer for a suggestion, and the right one is preferred.
- Another team's households aren't given away by other means, such as the index of their addresses.
- Drawing, and adding many households, give away no answers.

### What the tests try
- A household is compared with a plain model of the rules, for each person's every action at every stage, and for generated steps (src/doorstep.tests).
- Lists of every size from 1 to 20 are drawn from, and each place has to come up.
- Generated interviews are charted, and compared with a model that counts their adults one by one (src/charts.tests).
- For generated households, no untried time may leave fewer visits to make than the suggested one, by the closing rule itself (src/suggestion.tests).
- People act at once, replies are lost, and the server crashes during a draw.
- An interview is interrupted by reloads, links, a closed tab and a change of language, and has to be saved as it was answered. Its consent box has to be empty by every route to its screen. Forms are left open while the clock and other people move on, and have to save what they showed.
- An unfinished interview has to outlast each way that a session can end, unseen by a visitor or a teammate on that phone. "Sign out" has to erase it, even from another tab, during a save or with no signal. So has either screen that says that its household has declined or answered (src/unfinished.tests).
- Very long text in any field of a volunteer's requests has to get a prompt reply from the built server (test/largest_requests.mjs).
- Generated lists are pasted, and each line that isn't blank has to become a household or be listed as left out (src/pasted_lists.tests). The result has to outlast a reload and a lost reply, and 500 lines have to be readable on a phone.
- Generated doors are written in many ways, with their floors run together or broken up, and each has to be one door, apart from its neighbours.
- A volunteer is sent the same replies whatever a teammate's email address is. A coordinator is shown that address in full, whatever name its owner takes.
- Another team, or a visitor, is sent the same replies whether or not a household has been added, drawn, missed or booked.
- Generated requests try to cross between teams, and to break a rule. They can't read a code from a mail, so choosing a password is tested only by scenes.

No program can know that a volunteer listed everyone, really knocked, or spoke to the right person, or that two accounts are two people. The coordinator sees each volunteer's adults per list, refusals and confirmed reports, and which visits were logged late.

## Limits
- Saving needs a connection, so an interview that waits an hour for a signal counts as a return visit.
- Nothing reminds a volunteer of an unsaved interview, even at "Sign out", which erases it.
- If a volunteer's session ends and they never sign in on that phone again, their unfinished interviews stay in its browser for good, since even the erasing after six months waits for their sign-in. Each has the answers, the comment and the household's id. The app shows them to nobody else, but they aren't encrypted, so whoever has the phone could read them with the browser's tools. Disabling the account doesn't erase them. Other unsaved typing, such as nicknames, can stay too. So before a phone is handed on, press "Sign out", or clear the site's data in the browser.
- The spreadsheet is for coordinators. From its rows' order and counts, a team could tell whose answers are whose, so it mustn't be passed to volunteers.
- Areas mustn't overlap, since a door that's added to two gets a draw in each. A household isn't moved between areas.
- An unreachable household has to be reopened, by a coordinator, before a first draw or a no, or before taking back a visit that closing it needed.
- Renaming an area empties the screens that have it chosen, until it's chosen again.
- "Add household" doesn't start at the area on the screen.
- Blank lines count toward the 500 lines that a paste may have.
- Several names in one field are one adult.
- Taking back a visit doesn't restore the booking that it ended, and a disabled volunteer's booking stays.
- A visit can be logged for earlier on the date that its door was added. One that's logged late on its own date isn't marked as late.
- People choose the names that are shown, so two accounts can look alike in a household's history.
- There's no limit on households.

## Limits on the figures
- They speak for the listed homes, and not for all of Delhi.
- The margin is the approximate 95% one for a share of 50%.
- Nothing corrects for people who didn't answer.
- Going back to check a report isn't a return visit.
- Erasing answers changes the table of work. The volunteer loses the interview, and the coordinator gains a "Declined".

## Limits on telling doors apart
The app has only an address's text to go by. Where that can't settle it, these rules do, and nobody can overrule a match. A line that a paste left out can only be reworded.
- An address in other words, or in another order, is another door. So "floor 2" isn't "2nd floor".
- A search doesn't match every spelling of a door, so "RZ-14" doesn't find "R.Z. 14".
- Hindi words for "house" or "floor" aren't recognized.
- "House" and "Flat" don't say which number is which, so "House 3, Flat 2" is "Flat 3, House 2". A number just before "floor" is taken for that floor's, so "Flat 1, Floor 2" is "FF-2".
- A floor's Roman numeral, or a word such as "two", is read only if it begins a word and has no space or dot inside it. That keeps "Phase I, II floor" apart from "Phase II, I floor", but "B-14AII floor" isn't a second floor. It has to come straight before "floor", or else straight after it at the address's end. So the I is a letter in "Block I, floor 2", but a floor in "Block I, floor 2, Ram Nagar". "S, IXth floor" is a ninth floor, so "sixth" can't have a space inside its "six" either.
- An H that no "No" follows is always kept. The H of "H.No." has to begin a word too, or follow "Block" or "Pocket", so that "Shaheen Bagh, No. 14" keeps its H. "B-14H, No. 3" is read as "B-14, H.No. 3", and "Block A.H., No. 14" as "Block A, H.No. 14". Its "No" has to end a word, or run into a block of up to two letters, as in "HNoRZ-14".
- Straight after "Block" or "Pocket", that H is a name, unless a name comes just before the word. So "Block H, No. 14" is "Block H, 14", and "C Block, H.No. 14" is "C Block, 14".
- A name that comes first is any word of one or two letters, with or without a number after it, apart from GF, FF, SF and "No". So "Pocket H, No. 14" loses its H after "Phase II", "Sector 18A" or "D.D.A.", and "Phase II, Pocket H, 14" is then another household. Likewise, "H.No. 14" is read as "H-14" after "RZF Block", "5 Block" or "FF Block". Writing "House No.", or just the number, is safe in all of these.
- An earlier block or pocket that has no name yet takes up to two letters. So "Block C, A Pocket, H.No. 7" is read as "Block C.A., Pocket H, No. 7".
- Letters that could end the number before them are taken to. So "Gali 2, ND-14" is read as "Gali 2nd, 14", but "Gali 7, ND-14" keeps its block. "B-21, St. 4" is "B-21/4", so write "Street" in full. TH can end any number. Nothing is taken from "third", from "house", or from a floor's word, so "B-14 Thirdfloor" is a third floor.
- Since spaces don't count, "house", "flat", "no" and "number" are left out even inside a name. So "Guesthouse" is "Guest House", but "Manohar" is also "Mahar". A block called GF, FF or SF can't be told from that floor, nor one called NO from "No.".

## The code
- src/ is the server. Start with household.stet, rules.stet and access.stet.
- share/ has what the page needs too: Delhi's clock, the closing rule, the questions and the rounding of percentages.
- site/ is the page. It uses Stet's look, data_table, dialog, toasts, tabs, menus, combobox and icons.

[NOTES.md](NOTES.md) has the rules that must always hold and those that aren't given here, and [AGENTS.md](AGENTS.md) says how to work here. These two commands check a change. A few tests, of what fits on a phone and of two tabs at once, need Chromium.

    stet prove --thorough
    stet test --thorough --scripts

Stet's parts were left in three places where they might have fitted. The adults are plain numbered fields and not a MultiSelect, which holds a set of choices, since a second "Bhabhi" has to be pointed out and given her own nickname. The grid of six times is a small diagram and not a data_table, since it has nothing to sort or filter. A paste's result is a plain list, since it's read in one order, and a data_table would draw only some of its lines for a phone's Find to search.

## Putting it online
Stet's pages are experimental, and `stet doc KNOWN.pages` lists their known bugs.

For a hosting service, run `stet release --verify --target x86_64-linux-gnu` and then `stet deploy docker`, which adds a Dockerfile and out/backup. Ship everything in out/, and give it these settings. `stet doc DEPLOY BACKUPS` has the rest.
- HOST=0.0.0.0 serves other machines, and PORT is 8080 by default. HOSTS lists the names that people call it by, separated by commas, such as notes.example.com or a router's nas.lan or nas.fritz.box. The server refuses any other, apart from an address or a local name such as localhost.
- STET_BEHIND_PROXY=https says that a proxy in front of it handles TLS. With no proxy, as on a local network, set it to `none`. Passwords and cookies then travel unencrypted.
- DATA is the folder that it saves in, which has to be on a disk that lasts. After the first start, set DATA_THERE=1, so that it won't start empty if that disk is missing. Back it up with `out/backup --from FOLDER --to NEW_FOLDER`, and never with cp.
- ADMIN_EMAIL and ADMIN_PASSWORD add a coordinator. Use an address that's yours, since its mail can reset the password. If no coordinator can sign in, a new address adds another.
- SMTP is the mail relay's HOST:PORT, and SMTP_LOGIN is user:password@HOST if it needs a login. MAIL_FROM is the sender's address, and SITE_URL is where a mail's links lead.

Back up before you upgrade from a release that had no "Not a home", since that can't read what this one saves.

An earlier release may have saved one door twice in an area, as "B-14, Third floor" and "B-14 Thirdfloor". This one then doesn't start. It changes nothing, and logs the households' ids, and the earlier release still runs on that data. There, remove one of the two, or correct it to another door, and upgrade again. If both have been visited, drawn from, reported or closed, that's refused, and the data can't be carried over.
