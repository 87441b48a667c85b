# Reviews

## 2027-01-08, at a689759
I read all of the server and nearly all of the page, and tried them in scenes, in Chromium and on the built server:
- "Save all" with odd figures, a colleague's change to each kind of box, lost and late replies, a long outage, a restart, Back, a reload and a second user of the phone.
- The diagram with crossing and parallel passages, and at 320 pixels.
- Names and searches with accents, apostrophes and invisible characters, a guide of 12,000 buildings, and finding a way through and removing a building of 4,000 places.
- Inviting someone who has joined, and joining while invited.

I found two bugs, both on the page. The server gave no wrong verdict, and no save replaced a colleague's figure.

### Bugs
**1. A figure that's typed during a slow save is added to the end of the one that it should replace.**
- Input: Ramp is 110, 1 and 7.5, and a request takes 2 s. A surveyor types a width of 95 and presses "Save all". While that's on its way, she selects the step's "1" and types 3. When "Saved the width." appears, she presses "Save all" again. In a scene, that's `tab.set_network(:late_request(2s))` before the first press, and `tab.type("Highest step in cm", "3")` straight after it.
- Right answer: the box holds 3, or it still holds 1 and she's told that her typing wasn't taken. The ticket has the figures saved "as she has filled them in".
- What it did: the box stayed at 1 as she typed, and became **13** when the save ended, with no notice. The second press saved that, as "corrected the step from 1 cm to 13 cm" in her name. That blocks a reader who can manage 4 cm. I saw this in Chromium on the built server too.
- "Save all" does this to boxes that she hadn't touched. A box's own button does it to that box: 9 typed over 95 became 959.

**2. Where two passages cross in the diagram, one's flag is drawn on the other, and her usable way gets a blocked passage's marker.**
- Input, added in this order: the entrances Main gate and Side gate, then Lobby and Yard. Front door joins Main gate to Lobby (110, 1), Ramp joins Main gate to Yard (110, 1, 7.5), and Stairs join Side gate to Lobby (110, 17). Ramp alone is reported, as "Locked". A reader with a door of 80 cm and a step of 2 cm picks Yard.
- Right answer: Ramp is drawn as usable with a flag, and Stairs have none. The ticket and NOTES.md put a flag "on each reported passage".
- What it did: the two markers have just the same bounding box, so Ramp's can't be seen at any zoom. The red marker for Stairs sits in the middle of her green way. The flag touches that marker and lies on the Stairs' dotted line, clear of Ramp's. So the diagram says that her way has stairs that block her, and that those are what's reported. The answer in words above it is right.

### For the owner to decide
README.md names these gaps, and each could hurt someone:
- **A plausible figure in the wrong unit makes a way "Usable".** A gate with a 20 cm step, typed in metres as 0.2, was usable for a reader who can manage 2 cm. A reader who typed her 20 mm step as 20 was offered the practice building's 17 cm stairs.
- **Anyone who joins can put a warning on a whole building.** One account's ten reports marked all five usable places in the practice building. Disabling the account leaves them for a surveyor to settle, a passage at a time.
- **Limits aren't hidden from whoever runs the server or watches her connection.** The log names each account that saves limits, and the same question got replies of different sizes for different limits.

These are smaller, and I didn't count them as bugs:
- If she presses "Save all" while a box's own save is on its way, and leaves the screen, the press is dropped. The next screen does say "Nothing was saved. Check the step."
- A search for "Muranga" doesn't find Murang'a, and nor does "clinic, Murang'a", because of its comma.
- In a scene, Back after signing out showed her limits for a second or more, and for over a minute offline, if she had since opened another address in that tab. Chromium on the built server didn't, since it doesn't keep the page for Back. I had no other browser to try.

## 2027-01-08, a second review, at 469ed8b
I looked where the first review didn't, mostly in Chromium on the built server:
- A reader's screens: odd figures for her limits, choosing a start on a slow or dead connection, paging and searching 81 buildings with odd names, long names on a phone, and a building of 1,000 places.
- The dialogs for buildings, places, passages, reports and settling, most of them with a colleague's change while they were open. Reopening from an old screen, and sorting and searching the tables.
- A session that ends with her limits or a report's note on the screen, signing out in another tab, and whether a visitor's open page hears of someone saving limits.
- Starting on data that an early release (2fe007a) had saved, two admins demoting each other at once, a kill while three surveyors were saving, and a data file cut short.

I found one new bug, on the page. The server gave no wrong verdict and lost no save. The first review's two bugs haven't been fixed. I couldn't try README.md's Dockerfile or out/backup, since this copy of Stet lacks the tool that makes them.

### Bugs
**3. On a slow connection the start that she chose is dropped, and she's told "Yes" where her way is blocked.**
- Input: the practice building, a reader with a door of 80 cm and a step of 2 cm, and a request that takes 1 or 2 s. She sets "Starting from" to "Matatu stage gate", and taps Lobby before that has been answered. In a scene, that's `tab.set_network(:late_request(2s), only: "/_calls/ways/find")`, `tab.type("Starting from", "Matatu stage gate")` and `pick(tab, "Lobby")`.
- Right answer: "The way to Lobby is blocked", which is what the same two steps give on a fast connection. The only passage from that gate is 68 cm wide, with a step of 9 cm. NOTES.md has a way start "at the place that the reader chose".
- What it did: it said **"Yes, you can get to Lobby"**, for the way from Main gate, with no notice. While it waited, the box went back to "The best entrance for me" and the list kept the old verdicts, and her tap then lost her choice for good. A phone hides that box once there's an answer, so the only sign left is the name of the way's first stop.
- It does the same if she takes both steps with no connection, and that then comes back.
- The box also loses presses of an arrow key. With requests of 0.5 s, four presses of Down, a quarter of a second apart, chose Matatu stage gate, where a fast connection chose Lobby.

### For the owner to decide
README.md or NOTES.md names or allows each of these, and each could hurt someone:
- **A slope limit can be up to 300%.** A reader who typed 83 for 8.3 had it saved with no question, and a ramp of 40% was then usable for her. Her door and her step have narrower ranges, to catch such slips.
- **A surveyor can stop a place from being an entrance, and can't undo that.** One changed Main gate to "Yard or car park", with no warning and no history. Every place in the practice building was then "Blocked" for a reader who needs 87 cm and can manage a step of 3 cm, until an admin changed it back.
- **An admin can match a new member's first report to her.** The admins' list of people is sent with each account's id, which holds the time that it was made, to the millisecond. Each waiting report is sent with its time and its note. So an admin doesn't have to know beforehand who has just joined.
- **Old figures still give a plain "Yes".** After five years the answer was the same, with the oldest figure's date under it, and none of those passages was on the list to measure.

These are smaller, and I didn't count them as bugs:
- A long word pushes the answer off a phone's screen. "Physiotherapy/Occupational therapy" made it 369 pixels wide on a screen of 320, and a link in a closure's reason made it 811.
- The diagram cuts off a long name's end, so every room from "Consultation room 1" up is drawn as "Consultation roo…".
- "Change my limits" brings her back to the building without her start or her destination.
- Searching "To settle" for a problem, such as "Obstructed", gives "No results" while such a report is waiting.
