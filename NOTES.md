# Notes

## Open questions
There are none.

## Rules that must always hold
Who may see and do what:
- A **visitor** may read every building, place, passage and measurement, and each passage's waiting problems, with their number of reports and the latest date.
- A **reader** is anyone who has joined. She may also save, change and delete her own limits, find ways that suit them, and make, list and delete her own reports.
- A **surveyor** may also describe buildings, measure passages, see what's left to measure, see who measured what, and read and settle the waiting reports. Only surveyors and admins change the guide.
- An **admin** may also remove a building, invite people, give roles and disable accounts. Only an admin can turn a place that has a passage into an entrance, or remove another person's entries from the history.
- Nobody else, admins included, can see or change a reader's limits, or tell whether she has any. Nor can they tell from the guide who made a report, beyond what she writes in its note.

Ways:
- A way is called usable only if every passage on it is open, has been measured, and meets all of the reader's limits. If there is such a way, she's shown one.
- Her slope limit is 8.3% if she gave none, and no way is called usable if it has a ramp steeper than 30%.
- A missing measurement never counts as a good one, and nor does a step of under 5 cm on stairs.
- A way starts at an entrance or at the place that the reader chose, ends at the destination, and has no gaps. Every verdict and way that she's shown is for the start that she last chose, whatever her connection does.
- A passage is called blocked exactly when something is known to stop her, and each barrier that she's shown is real.

Reports:
- No report changes a verdict, a figure or a closure, and a way with a reported passage is never given a plain "Yes".
- A report stops waiting only when its author deletes it, a surveyor or admin who was shown it settles it, or an admin removes its passage.

Measurements:
- Correcting one measurement never changes another, and nobody replaces a colleague's figure without having been shown it.
- A figure that's saved in a surveyor's name is one that she typed or confirmed, never a mix of two.
- Every change to a measurement has exactly one entry in the history, in its surveyor's name, with its true time and figures. That entry lasts as long as its passage.
- One press of "Save all" saves all of her new figures or none of them, even if her connection drops. It leaves a figure alone unless she changed its box, even if a colleague has changed that figure since.
- Surveyors are told of exactly the passages that lack a measurement.
- A passage joins two different places of one building. Its ends and its kind never change, so its measurements can't come to describe something else.

## Other rules
Buildings, places and passages:
- No two buildings in a town share a name, and no two places in a building do. Case, extra spaces, the shape of an apostrophe and invisible characters make no difference. If two that are already saved share one, editing either takes a new name.
- A search is of up to 200 characters. It lists the buildings whose name, town and kind have all of its words.
- Anyone is taken to be able to reach an entrance, so a gate that could stop someone has to be recorded as a passage.
- A surveyor who tries to turn a place that has a passage into an entrance saves nothing, not even its new name, and is told to ask an admin. A closed or unmeasured passage counts too.
- A place can't be removed while a passage leads to it.
- A passage is the same in both directions. One that a surveyor has marked as closed is a barrier to everyone until a surveyor reopens it.
- An admin may remove any passage. A surveyor may remove one only if it has no waiting report and its history, at that moment, has no entry by anyone else, even for a figure that has been withdrawn. If a colleague has measured it, she's told to close it or ask an admin. A removed passage or building takes its reports with it.

Measuring:
- Every passage needs a width and a highest step, which is 0 if it's level. A ramp needs its slope too. Only a change to one of these makes an entry in the history.
- A figure is from 0 to 300, to one decimal place, so that a width in millimetres is refused. Anything wider is entered as 300 cm. A surveyor's box shows a whole figure without ".0".
- A step of under 5 cm is refused for stairs, and the surveyor is told to enter centimetres, and that a lower sill belongs on a door or a path. One that's already saved stays on show with its history, marked to be measured again. It counts as missing, but still blocks a reader whose limit it's over.
- A box's own button, or Enter in it, saves just that box. Saving the same figure again that way renews its date, and saving a blank withdraws it.
- "Save all" records each new figure and withdraws each emptied one, with one time, in the order width, step, slope. It neither checks nor redates a figure that's the same as the saved one, so an old low step on stairs doesn't stop her from saving the width. It refuses a figure that both she and a colleague have changed, until she has chosen which to keep. After any refusal, all that she typed stays, and she's told "Nothing was saved" and taken to the first box that was refused.

Saving:
- A surveyor is told what was recorded and then what was withdrawn, as in "Saved the step. Withdrew the slope.", or else "Nothing to save". Only the latest save's message is on show, and the next press takes it away. The reason for a refused figure is at its box, and stays there when another box is saved.
- A box is locked, and looks it, from the press that saves it until that save has ended. "Save all" locks all of the passage's boxes, and the forms for limits, buildings, places, passages and reports lock theirs. A one-line box gets the focus back unless she has typed or tapped meanwhile.

Limits:
- A measurement that equals a limit meets it.
- A reader's narrowest door is from 30 to 300 cm, and applies to every kind of passage. Her highest step is from 0 to 45 cm. These ranges catch the wrong unit.
- Her slope limit is blank, or from 0 to 30%. Anything else saves nothing, and the box says "Enter a slope from 0 to 30%.", or asks for one decimal place if that's all that's wrong. A blank is saved as blank, and a limit of over 30% that's already saved counts everywhere as blank. The form, the summary of her limits and any barrier that comes of a blank say that 8.3% is assumed until she gives her own, which may be higher or lower. The typical figures for crutches or a stick have a slope of 12.5%.

Finding a way:
- The way shown is the one with the fewest blocked passages, then the fewest unmeasured, then the fewest reported, then the fewest passages. Distances aren't recorded. If that way has a barrier, she's also shown the barriers that cut off the other ways there.
- "Starting from" is disabled until the page's script has come, and then shows her choice at once. Until the answer for that start comes, she's told that it's being checked, with no verdict, way or diagram, and can still choose a destination or another start. If only her destination changes, the earlier one stays marked, with its way, until the answer comes.
- If the start that she chose isn't in the building, as when it has been removed, her ways start from the entrances, and she's warned.
- The diagram opens large enough for its names to be read, on any screen, at the place where her way starts.
- In the diagram, a passage's colour and line give its verdict, and its marker is on its own line. Each reported passage has a flag that touches its marker, on her way or off it and whatever its verdict, and the key has "Problem reported" while there is one. No marker or flag touches any other line, marker, flag or place, since the diagram grows to make room.

Reports:
- A report has one problem: "Locked", "Out of order", "Obstructed" or "Not as measured", or for a closed passage only "Open again". Its note is of up to 300 characters, and only surveyors, admins and its author read it.
- A reader may have one report waiting on a passage, and ten in all. "My reports" lists hers, newest first, with each outcome and its date, and she may delete any of them.
- A passage is *reported* while it has a waiting report other than "Open again". It counts once, however many it has. Its waiting problems are shown even after it has been closed or reopened.
- A usable way with a reported passage is headed "Yes, but a problem has been reported". Its destination is "Usable", and is marked in the list and counted on the first screen. A way that's blocked or not sure shows its reports only on its cards.
- The surveyors' list is in the order of each passage's oldest waiting report.
- A surveyor settles the reports that a passage had when she pressed "Settle", with one outcome. "Closed" closes an open passage with her reason, "Reopened" reopens a closed one, and "Guide corrected" and "Nothing to change" change nothing else. She may settle a report of her own.
- A report that came in since keeps waiting, and one deleted since is skipped, even if that leaves none. Nothing is saved, and she's asked to look again, if one was settled meanwhile, even if it was then deleted, or if the closure isn't the one that she was shown. A passage that was closed and reopened meanwhile is as she was shown it.

Getting around:
- While the guide is empty, an admin is offered a made-up practice building, which says that it's made up.
- "People", "Account" and "Sign in or join" are in the top bar, and a phone has the other links along the bottom.
