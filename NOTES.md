# Notes

## Open questions
Please decide these before the guide is released, since each can harm a reader:
- **Should any ramp be too steep for everyone?** If she saves only a door and a step, a ramp of 50% is called usable, with its slope shown. The form tells her so. We could instead require a slope limit, or assume one.
- **Should a figure that can't be right be refused?** Stairs with a highest step of 0, or of 0.2 because it was typed in metres, are called usable for a wheelchair unless she has ruled out stairs. And 12, meant as "1 in 12", is taken as 12%. We could set a least step for stairs, and take slopes as ratios too.
- **Is a surveyor's word enough for an entrance?** Nothing is measured up to one. So changing a lobby's kind to entrance makes the rooms beyond it usable, whatever steps lead to it, and no history records that or a place's new name. We could record those edits, or leave them to admins once a place has passages.
- **May one surveyor erase a colleague's work?** Removing a passage takes its figures and its history with it, for good. So a surveyor can empty a building that only an admin may remove. We could keep the history, or leave measured passages to admins.
- **Must limits be hidden from someone who watches her connection?** We assume not. Even over HTTPS, the size of her replies depends on her limits, and a surveyor on her Wi-Fi could test guesses at them. Hiding that would take working out the way on her phone.

These matter less:
- **Are the group's members and its surveyors the same people?** We assume so. One role, surveyor, both describes buildings and measures them.
- **May anyone read the guide?** We assume so, since the buildings are public. Saving limits, and so finding a way, takes an account.
- **Are two limits enough?** The brief records ramps, but gives a reader no limit for them, and one 15 cm kerb isn't a flight of 15 cm stairs. So she may also give her steepest ramp, and rule out stairs. Both are optional.
- **Does a measurement go out of date?** We assume not. A usable way says when its oldest measurement was taken, and the reader judges.
- **Should there be quotas?** We assume not. Beyond Stet's defaults, nothing limits one account's calls or a building's size. A building of some thousands of passages can't be removed until some of them have been.
- **May a reader close her account?** She can only delete her limits, and not even that once she has been disabled. Admins see every reader's name and email address.

## Rules that must always hold
Who may see and do what:
- A **visitor** may read every building, place, passage and measurement.
- A **reader** is anyone who has joined. She may also save, change and delete her own limits, and find ways that suit them.
- A **surveyor** may also describe buildings, measure passages, see what's left to measure, and see who measured what.
- An **admin** may also remove a building, invite people, give roles and disable accounts.

Ways:
- A way is called usable only if every passage on it is open, has been measured, and meets all of the reader's limits.
- A missing measurement never counts as a good one.
- A way starts at an entrance or at the place that the reader chose, ends at the destination, and has no gaps.
- If a usable way exists, the reader is shown one.
- A passage is called blocked exactly when something is known to stop her, and each barrier that she's shown is real.

Limits:
- Nobody else can see or change a reader's limits, or tell whether she has any. That includes admins.

Measurements:
- Only surveyors and admins change the guide.
- Correcting one measurement never changes another.
- Nobody replaces a colleague's figure without having been shown it.
- Every change to a measurement is recorded in its surveyor's name, with its true time and figures, and that record lasts as long as its passage.
- Surveyors are told of exactly the passages that lack a measurement.
- A passage joins two different places of one building. Its ends and its kind never change, so its measurements can't come to describe something else.

## Other rules
- Every passage needs a width and a highest step, which is 0 if it's level. A ramp needs its slope too.
- A passage is the same in both directions.
- A measurement that equals a limit meets it.
- No two buildings in a town share a name, and no two places in a building do. Case, extra spaces, the shape of an apostrophe and invisible characters make no difference. If two that are already saved share one, editing either takes a new name.
- A search is of up to 200 characters. It lists the buildings whose name, town and kind have all of its words.
- A place can't be removed while a passage leads to it.
- A figure is from 0 to 300, to one decimal place, so that a width in millimetres is refused. Anything wider is entered as 300 cm.
- Saving the same figure again renews its date. Saving a blank withdraws it.
- A reader's narrowest door is from 30 to 300 cm, and her highest step from 0 to 45 cm, to catch the wrong unit. Her narrowest door applies to every kind of passage.
- A passage that a surveyor has marked as closed is a barrier to everyone until a surveyor reopens it.
- If the start that she chose isn't in the building, as when it has been removed, her ways start from the entrances, and she's warned.
- The way shown is the one with the fewest blocked passages, then the fewest unmeasured passages, then the fewest passages. Distances aren't recorded.
- If that way has a barrier, she's also shown the barriers that cut off the other ways there.
- While the guide is empty, an admin is offered a made-up practice building, which says that it's made up.
- Anyone is taken to be able to reach an entrance. A gate that could stop someone has to be recorded as a passage.
