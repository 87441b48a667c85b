# Notes

## Open questions
There are none.

## Rules that must always hold
Who may see and do what:
- A **visitor** may read every building, place, passage and measurement, and each passage's waiting problems, with their number of reports and the latest date.
- A **reader** is anyone who has joined. She may also save, change and delete her own limits, find ways that suit them, and make, list and delete her own reports.
- A **surveyor** may also describe buildings, measure passages, see what's left to measure, see who measured what, and read and settle the waiting reports.
- An **admin** may also remove a building, invite people, give roles and disable accounts.
- Only an admin can turn a place that has a passage into an entrance.
- Nobody but an admin can remove another person's entries from the history.

Ways:
- A way is called usable only if every passage on it is open, has been measured, and meets all of the reader's limits.
- No way is called usable if it has a ramp steeper than her limit, which is 8.3% if she gave none, or stairs whose step is recorded as under 5 cm.
- No way is called usable if it has a ramp steeper than 30%.
- A missing measurement never counts as a good one.
- A way starts at an entrance or at the place that the reader chose, ends at the destination, and has no gaps.
- Every verdict and way that a reader is shown is for the start that she last chose, whatever her connection does.
- If a usable way exists, the reader is shown one.
- A passage is called blocked exactly when something is known to stop her, and each barrier that she's shown is real.

Limits:
- Nobody else can see or change a reader's limits, or tell whether she has any. That includes admins.

Reports:
- Nobody else, admins included, can tell from the guide who made a report, or anything of her limits, beyond what she writes in its note.
- No report changes a verdict, a figure or a closure, and a way with a reported passage is never given a plain "Yes".
- A report stops waiting only when its author deletes it, a surveyor or admin who was shown it settles it, or an admin removes its passage.

Measurements:
- Only surveyors and admins change the guide.
- Correcting one measurement never changes another. So "Save all" leaves a figure alone unless she changed its box, even if a colleague has changed that figure since.
- A figure that's saved in a surveyor's name is one that she typed or confirmed, never a mix of two.
- Nobody replaces a colleague's figure without having been shown it.
- Every change to a measurement is recorded in its surveyor's name, with its true time and figures, and that record lasts as long as its passage.
- One press of "Save all" saves all of her new figures or none of them, even if her connection drops.
- Each figure that it saves or withdraws has exactly one new entry in the history, in her name.
- Surveyors are told of exactly the passages that lack a measurement.
- A passage joins two different places of one building. Its ends and its kind never change, so its measurements can't come to describe something else.

## Other rules
- Every passage needs a width and a highest step, which is 0 if it's level. A ramp needs its slope too.
- A passage is the same in both directions.
- A measurement that equals a limit meets it.
- No two buildings in a town share a name, and no two places in a building do. Case, extra spaces, the shape of an apostrophe and invisible characters make no difference. If two that are already saved share one, editing either takes a new name.
- A search is of up to 200 characters. It lists the buildings whose name, town and kind have all of its words.
- A place can't be removed while a passage leads to it.
- A surveyor who tries to turn a place that has a passage into an entrance saves nothing, not even its new name, and is told to ask an admin. A closed or unmeasured passage counts too.
- A surveyor may remove a passage only if its history, at that moment, has no entry by anyone else, even for a figure that has been withdrawn. Otherwise she's told to close it or ask an admin. Adding, renaming or closing a passage makes no entry, and nor does a report or its outcome. Nor may she remove a passage with a waiting report. An admin may remove any passage. A removed passage or building takes its reports with it.
- A figure is from 0 to 300, to one decimal place, so that a width in millimetres is refused. Anything wider is entered as 300 cm.
- A step of under 5 cm is refused for stairs. The surveyor is told to enter centimetres, and that a lower sill belongs on a door or a path.
- Such a step that's already saved stays on show with its history, marked as needing to be measured again. It counts as a missing measurement, but still blocks a reader whose limit it's over.
- A box's own button, or Enter in it, saves just that box. Saving the same figure again that way renews its date. Saving a blank withdraws it.
- A box is locked, and looks it, from the press that saves it until that save has ended. "Save all" locks all of the passage's boxes, and the forms for limits, buildings, places, passages and reports lock theirs. A box gets the focus back unless she has typed or tapped meanwhile.
- "Save all" records each new figure and withdraws each emptied one, with one time, in the order width, step, slope. She's told what was recorded and then what was withdrawn, as in "Saved the step. Withdrew the slope.", or else "Nothing to save". A box's own button is worded likewise.
- It skips a figure that's the same as the saved one, and a blank that's still blank. They keep their dates, make no entry and aren't checked, so an old step of under 5 cm on stairs doesn't stop her from saving the width.
- If it refuses a figure, it saves none, all that she typed stays, and the reason is at that box. She's told "Nothing was saved", and taken to the first such box.
- It refuses a figure that both she and a colleague have changed, until she has chosen which to keep.
- Only the latest save's message is on show, and the next press takes it away. The reason for a refused figure stays at its box.
- A reader's narrowest door is from 30 to 300 cm, and her highest step from 0 to 45 cm, to catch the wrong unit. Her narrowest door applies to every kind of passage.
- Her slope limit is blank, or from 0 to 30%. Anything else saves nothing, and the box says "Enter a slope from 0 to 30%.", or asks for one decimal place if that's all that's wrong. A limit of over 30% that's already saved counts everywhere as blank, and her other limits stay.
- A blank slope limit is saved as blank. The form, the summary of her limits and any barrier that comes of it say that 8.3% is assumed until she gives her own, which may be higher or lower. The typical figures for crutches or a stick have a slope of 12.5%.
- A passage that a surveyor has marked as closed is a barrier to everyone until a surveyor reopens it.
- "Starting from" is disabled until the page's script has come, and then shows her choice at once. Until the answer for that start comes, she's told that it's being checked, with no verdict, way or diagram, and can still choose a destination or another start. If only her destination changes, the earlier one stays marked, with its way, until the answer comes.
- If the start that she chose isn't in the building, as when it has been removed, her ways start from the entrances, and she's warned.
- The way shown is the one with the fewest blocked passages, then the fewest unmeasured, then the fewest reported, then the fewest passages. Distances aren't recorded.
- If that way has a barrier, she's also shown the barriers that cut off the other ways there.
- While the guide is empty, an admin is offered a made-up practice building, which says that it's made up.
- Anyone is taken to be able to reach an entrance. A gate that could stop someone has to be recorded as a passage.
- A report has one problem: "Locked", "Out of order", "Obstructed" or "Not as measured", or for a closed passage only "Open again". Its note is of up to 300 characters, and only surveyors, admins and its author read it.
- A reader may have one report waiting on a passage, and ten in all. "My reports" lists hers, newest first, with each outcome and its date, and she may delete any of them.
- A passage is *reported* while it has a waiting report other than "Open again". It counts once, however many it has. Its waiting problems are shown even after it has been closed or reopened.
- A usable way with a reported passage is headed "Yes, but a problem has been reported". Its destination is still "Usable", and is marked in the list and counted on the first screen. A way that's blocked or not sure keeps its heading, and shows the reports on its cards.
- The surveyors' list is in the order of each passage's oldest waiting report.
- A surveyor settles the reports that a passage had when she pressed "Settle", with one outcome. "Closed" closes an open passage with her reason, "Reopened" reopens a closed one, and "Guide corrected" and "Nothing to change" change nothing else. She may settle a report of her own.
- A report that came in since keeps waiting, and one deleted since is skipped, even if that leaves none. Nothing is saved, and she's asked to look again, if one was settled meanwhile, even if it was then deleted, or if the closure isn't the one that she was shown. A passage that was closed and reopened meanwhile is as she was shown it.
- The diagram opens large enough for its names to be read, on any screen, at the place where her way starts.
- The diagram has a flag on each reported passage, on her way or off it, whatever its verdict. Its key has "Problem reported" while there is one. A passage's colour and line give only its verdict.
- Each passage's marker is on its own line, and its flag touches that marker. Neither touches any other line, marker, flag or place, however crowded the building is. The diagram grows to make room.
- A surveyor's box shows a whole figure without ".0".
- "People", "Account" and "Sign in or join" stay in the top bar, and a phone has the other links along the bottom.
