# Ask the Right Resident

A doorstep survey of smoke and dust, for a Delhi clean air campaign. Whoever opens the door is often the one who stays home most, so a volunteer lists the adults and the server draws one. The app then plans return visits, each at an untried time, until that person is reached. The questions are in English and Hindi, but no speaker has checked the Hindi. A coordinator sees how many households remain open, what people answered, and what going back changed.

[NOTES.md](NOTES.md) has the rules and the open questions.

## Starting it
This needs Stet, and Node 22.15 or later.

    ADMIN_EMAIL=you@example.com ADMIN_PASSWORD=a-long-password stet run --watch

Sign in at http://127.0.0.1:8081, as the first coordinator. Invite volunteers, add an area, and put them on its team. `stet run` prints the invitations in place of mailing them. Without those two settings the server starts, but has no accounts. Any coordinator can demote or disable another.

    stet prove --thorough
    stet test --thorough --scripts

## What's proved
These are proved for every mutation, taking Stet's store on trust, and are checked again as each change is saved (src/rules.stet).
- A draw, with its list of adults, is never changed or removed.
- A household that has a draw or a visit is never removed, or moved to another door. Telling when two addresses are the same door is only tested.
- Answers are saved only under the nickname that was drawn, and are never edited.
- A household becomes unreachable only with missed visits on a morning, an evening and a weekend, on three different dates. If it has a draw, it also needs a visit that's marked as made since then. That marking is only tested.
- Only a coordinator changes areas and teams.

These are proved of the functions that decide.
- Visits on just two dates, or only on weekdays, are never enough to close, and the check refuses no household that has been tried enough.
- A suggestion is never for a date that has a missed visit, or for a time that's over. It's untried whenever one of the times on offer is. Listing those times, telling which are alike, and Delhi's clock are only tested.
- A saved household is opened only for its area's team or a coordinator. The compiler checks that queries have no other way to look inside a household, and only the coordinator's way to look inside answers.

## What's only tested
All the rest, including the draw's fairness, bookings, every count and chart, the spreadsheet and the page. The tests have people act at once, lose replies, and crash the server during a draw. They also write generated doors in many ways, and expect each to be one door, apart from its neighbours. The other rules in src/rules.stet, such as who may reopen a household, are checked on every change but aren't proved.

No program can know that a volunteer listed everyone, really knocked, or spoke to the right person. The coordinator sees each volunteer's adults per list and refusals, and which visits were logged late. Saving needs a connection.

## Limits on telling doors apart
The app has only an address's text to go by. Where that can't settle it, these rules do.
- An address in other words, or in another order, is another door. So "floor 2" isn't "2nd floor".
- A floor's Roman numeral, or a word such as "two", is read only if it begins a word and has no space or dot inside it. That keeps "Phase I, II floor" apart from "Phase II, I floor", but "B-14AII floor" isn't a second floor. It has to come straight before "floor", or else straight after it at the address's end. So the I is a letter in "Block I, floor 2", but a floor in "Block I, floor 2, Ram Nagar".
- The H of "H.No." has to begin a word too, or follow "Block" or "Pocket", so that "Shaheen Bagh, No. 14" keeps its H. "B-14H, No. 3" is read as "B-14, H.No. 3", and "Block A.H., No. 14" as "Block A, H.No. 14". Its "No" has to end a word, or run into a block of up to two letters, as in "HNoRZ-14".
- Straight after "Block" or "Pocket", that H is a name, unless a name comes just before the word. So "Block H, No. 14" is "Block H, 14", and "C Block, H.No. 14" is "C Block, 14".
- A name that comes first is any word of one or two letters, with or without a number after it, apart from GF, FF, SF and "No". So "Pocket H, No. 14" loses its H after "Phase II", "Sector 18A" or "D.D.A.", while "H.No. 14" is read as "H-14" after "RZF Block", "5 Block" or "FF Block". Writing "House No.", or just the number, is safe in all of these.
- An earlier block or pocket that has no name yet takes up to two letters. So "Block C, A Pocket, H.No. 7" is read as "Block C.A., Pocket H, No. 7".
- Letters that could end the number before them are taken to. So "Gali 2, ND-14" is read as "Gali 2nd, 14", but "Gali 7, ND-14" keeps its block. TH can end any number.
- Since spaces don't count, "house", "flat", "no" and "number" are left out even inside a name. So "Guesthouse" is "Guest House", but "Manohar" is also "Mahar". A block called GF, FF or SF can't be told from that floor, nor one called NO from "No.".

## The code
- src/ is the server. Start with household.stet, rules.stet and access.stet.
- share/ has what the page needs too: Delhi's clock, the closing rule and the questions.
- site/ is the page. It uses Stet's look, data_table, dialog, toasts, tabs, menus, combobox and icons.

Two of Stet's parts were left where they might have fitted. The adults are plain numbered fields and not a MultiSelect, which holds a set of choices, since a second "Bhabhi" has to be pointed out and given her own nickname. The grid of six times is a small diagram and not a data_table, since it has nothing to sort or filter.

## Putting it online
Stet's pages are experimental, and `stet doc KNOWN.pages` lists their known bugs.

For a hosting service, run `stet release --verify --target x86_64-linux-gnu` and then `stet deploy docker`, which adds a Dockerfile and out/backup. Ship everything in out/, and give it these settings. `stet doc DEPLOY BACKUPS` has the rest.
- HOST=0.0.0.0 serves other machines, and PORT is 8080 by default. HOSTS lists the names that people call it by, separated by commas, such as notes.example.com or a router's nas.lan or nas.fritz.box. The server refuses any other, apart from an address or a local name such as localhost.
- STET_BEHIND_PROXY=https says that a proxy in front of it handles TLS. With no proxy, as on a local network, set it to `none`. Passwords and cookies then travel unencrypted.
- DATA is the folder that it saves in, which has to be on a disk that lasts. After the first start, set DATA_THERE=1, so that it won't start empty if that disk is missing. Back it up with `out/backup --from FOLDER --to NEW_FOLDER`, and never with cp.
- ADMIN_EMAIL and ADMIN_PASSWORD add a coordinator. Use an address that's yours, since its mail can reset the password. If no coordinator can sign in, a new address adds another.
- SMTP is the mail relay's HOST:PORT, and SMTP_LOGIN is user:password@HOST if it needs a login. MAIL_FROM is the sender's address, and SITE_URL is where a mail's links lead.
