# Notes

## Open questions
None. Some of the limits in README.md fall short of the rules below. They're faults still to mend, and not exceptions to the rules.

## Rules that must always hold
1. No child is greeted twice for one birthday.
2. A greeting counts only once the log says that it aired.
3. A script fits its break in whole estimated seconds, with its optional last greeting.
4. A card without recorded parental permission is never used.
5. Surnames never appear. Even on a checked line, no surname given for the child or their family is read as a word of a first name, town or message. That's the surname on the card's own line, any given with its own family reference, and that of a refused correction as it comes in.
6. A dropped card goes back in the queue, and is only ever read while the birthday is near.
7. Among waiting children, those who missed out last year get first choice of places, on the days that are tried for them.
8. No line leaves a child in use without saying so, if it stops that child's filed card or names that child without permission.
9. A greeting's booked town and messages are left out for time only if they wouldn't fit together.
10. A draft never reaches the announcer and never holds a child, and what a run issues never depends on what earlier runs drafted.
11. Planning again never takes a child out of an issued script, and nor does adding a town to a card. Only a change to its length, another change to its children's cards, or a log can.
12. A withdrawal stops the child under any surname that comes with their family reference.
13. A script never changes once its break has started.

## Other rules
### Cards
- A card is for the child's nearest birthday when it first comes in. 29 February is kept on the 28th in other years.
- The year of birth, and who sent a card, play no part in spotting a repeat. Mia Jones and Mia Smith-Jones, or Müller and Mueller, are taken for two children unless they have the same family reference.
- A run asks about a look-alike only once, even if its report is lost, and never about a correction. It names the lowest number that the card looks like.
- Family references are the same if they have the same letters and digits, so 1-23 and 12-3 are joined as siblings.
- Of several cards for one birthday, the lowest number with permission is read. One with a family reference comes before any without.
- A new card is set aside if its family already has one with permission for the same first name and birthday, under another surname. Its number is then taken for that child's, so it can be sent again with that surname, or withdrawn. If that child has been withdrawn, the card gets the withdrawal's notice instead. A correction is refused in the same way, which doesn't stop the card that's filed.
- A card's number stays with its child. To mend a name or a birthday, stop that card with `no` and use a new number. The desk takes that for another child, so check first that the old card hasn't aired.
- A correction that's set aside leaves the earlier version in use, unless that one's first name includes the line's surname. Its message or town is left out if that does. The earlier version keeps its own check, but its first name and town are only judged as checked if the correction is checked too.
- A stopped card is reported with the child's card for the same birthday, or else for one that can still be greeted. That goes for a filed card that's set aside too. A look-alike isn't named, so Tom's card isn't when Thomas's is stopped.
- A card is reported as stopped whenever a line without a `yes` has its number and the child has a card in use, even if it was reported before.
- A line without a `yes` has to be checked just when a `yes` on it would be set aside for its number. So it isn't if a `yes` would be set aside for a flaw, or as its family's second card.
- A line names a child by first name, date of birth, and surname or family reference. So a `no` that mends a surname is reported, once the same family's new card is in use. A card that has aired, or came too late, still counts as in use.
- A `withdrawn` line covers the birthday filed under its number, and the nearest birthday of the child that it names. If neither has a card with permission, under any surname that it reaches, the run says so, and exits with 1 the first time.
- Each card that a withdrawal stops passes it on, to its own repeats and its own family reference, whichever came first. A line with a reference needs no surname for this.
- That reference may be on the withdrawal's line, or on any line for a child and birthday that it stops, even one that said `no` or was set aside. A filed card's reference stops counting if it's corrected to another, but not if a correction leaves it blank.
- A withdrawal only lasts into the next year if its line is sent again once the next birthday is the nearest. It then stops that year's cards too, for good.
- A card that has never had permission isn't kept, so `status` doesn't list it. A hash of its surname is, to keep that surname off the air. If it has a family reference, so are hashes of that and of the child, for a withdrawal to follow.
- Emoji are removed from messages, apart from those that stand for digits or letters.
- The desk keeps first names, dates of birth, towns and messages, and never forgets them. Surnames and family references are kept only as hashes, which someone with the file could guess.

### Surnames
- A word for a missing surname is a blank on any line, whatever its case and punctuation, so long as N/A has its slash. Na, N.A., No, Nil and Noné are names.
- A card for the surname Na is set aside if it's corrected to N/A, since the desk keeps those two alike.
- To count in a first name or a town, a surname of up to three letters, or any on a checked line, has to be a word of its own or start at a capital, as in "Ed Ward" and EdLi. So Olivia Li is greeted. So is Paula Paul, whose name only adds an A. A plural counts as the word, and in a script without capitals the surname counts anywhere.
- The family's surnames are all that any line has given with its reference, and they apply to cards that are already filed or scripted too. To greet a child whose first name is a sibling's surname, or after a first name was typed as a surname, send the card with a new family reference.
- A surname that was only given on an earlier line for the child counts as a stranger's, so a town or a checked message may have it. That happens if the card is sent again after a refused correction, or has no family reference while a stopped repeat had one.
- In a message, checked or not, the child's and family's surnames are found in any case, as plurals, split up, or inside another word if they have more than three letters. So Edward Ward's message can't say "Edward". Each part is also looked for with a final y as ies, or with all of its ä, ö and ü as ae, oe and ue. Even a short one is found where it's run into a following "family", as in "thefoxfamily". Those spellings aren't looked for in a first name or a town.
- Any other surname that the desk has been told is only found in a message as a whole word or with s or es. So one viewer called Star costs every unchecked card "our little star". Words that were typed under `surname` by mistake count too, for good.
- A word in a script without capitals counts as capitalized. A check lasts into later runs.
- A message with too many digits gets the same notice as for a surname, and each sibling's message is counted apart. "5 today, 7.1" is read, but "5 today, 7.1.27" isn't, and nor is any date with slashes.
- A message that passes the screen is read without waiting for a person to pass it. So a surname from outside the family gets through if it's an everyday word such as Love, if it was typed in as a first name, or if it's in lower case and is unknown, split up or inside another word, as in "love from granny patel". So does the child's own, if it has up to three letters and is run into a word without a capital, other than a following "family". A street in lower case is read too.
- An unchecked message can use a stranger's surname if the word has a capital and is listed in `other_names`.
- A greeting's own words aren't screened, so a child whose surname is Friday may hear "on Friday".

### Towns
- Like a first name, a town loses its emoji and extra spaces. One that can't be used isn't kept.
- A stranger's surname doesn't count in a town, or one viewer called York would cost a whole city its name.
- Punctuation alone counts as a blank family or town, and a blank town gets no notice.
- A town that can't be used is reported when a left-out message would be: as its card is filed or what's kept of it changes, or a later line gives the surname that's in it. That comes after the notice for the card's message, and doesn't affect the exit code.
- Only case is ignored in comparing siblings' towns, so Stoke on Trent isn't Stoke-on-Trent. A shared town is said once, before the first ", who", as the first child's card spells it.
- A new town is a correction like any other, so a card whose birthday is no longer near is said to have come too late, even if it aired, for as long as that birthday is the nearest.
- Towns play no part in spotting repeats, look-alikes or siblings, and a card doesn't borrow its repeat's town. `status` doesn't show them.

### Places
- Children who missed out last year choose first, then dropped cards, and then the rest. Missing out means having had a card with permission that never aired, even one that came too late.
- In each of those groups, the birthday itself is tried first, then the three days after, then the three before. Ties go to the lower card number, and a card takes the day's first break with room.
- Even for a child who missed out, the days before the birthday are only tried once a break is listed for it or later.
- If a child who missed out or was dropped is joined early to a sibling, the greeting is read with that child's group. Its place is chosen in the sibling's turn.
- A greeting that has an issued place is never displaced by a waiting child, or by a town or a message. A repeat that comes to be read counts as a correction, so it can cut one. Later runs add to a script until its break starts.
- Waiting siblings share a greeting if both birthdays are near the break. They wait for room together, unless none of the day's breaks could hold them even if it were empty. A child who missed out last year doesn't wait: if no near day has room for them together, that child takes a gap alone.
- Siblings are joined however far apart their cards came, unless one already has an issued place.
- A sibling shares the first choice of a child who missed out, when they're greeted together. So their longer greeting can take the last room from another child who missed out.
- A greeting's town and messages are left out if no break that day has room for them.

### Issuing and drafts
- Each run issues every break that hasn't started, and starts at or before the last `--issue-until` time that the desk was given, even if that's earlier than the one before.
- Each run empties the drafts, and then plans drafts and issued breaks together. So a child whose best place is a draft isn't put in an issued break instead, and canceling or shortening a draft frees its children at once.
- Running again with no new files can change the plan, since a child whose sibling now has an issued place no longer waits for room with them.
- Losing a draft place doesn't make a card dropped, and a dropped card keeps its priority through any number of drafts.
- A script's numbers start at 1, whatever was drafted.
- The first run at or after a draft's start says that it started before it was issued, even if it was canceled or empty. That isn't repeated, even if the run's report is lost. These lines come in time order, after any that are "too late for a script", and don't affect the exit code.
- A draft that has started needs no log. A log of `none` is accepted, and any number is a mistake.
- `status` shows the last run's plan, with a draft place as "planned for" its break. A child whose draft has started has no place.
- Cards with draft places aren't counted as waiting. If there are any, `run` and `status` give their count and earliest place just before the last line.

### Scripts and the log
- Speech is 150 words a minute, rounded up, plus a second for each greeting. A word counts once for every eight letters or part of that, and each digit counts as a word.
- A script is read in the order of those three groups, and then by number, so its numbers may be out of order.
- A script's last greeting is always the optional one, even if it's the only one. It counts toward the break's length.
- When towns and messages are left out for time, the greetings that are read first keep theirs, if they fit.
- A greeting is cut if it loses its permission, or no longer fits even without messages. It gets no other break until this one is logged, since an old page may be read.
- The children cut from an issued break that's canceled or shortened wait until it has started and is logged. So they miss out if it's their last near day, even though earlier breaks are empty. Only `status` says who was cut.
- If a break's log never comes, its greetings get no other place, and don't count as aired.
- A greeting whose permission comes back returns to its script only if it fits after those that are read before it. It may then cut a later one. A child whose siblings have had a new number comes back alone, after them. A corrected age can also make a greeting longer, and so cut another.
- If a joined greeting loses a child, the others stay in that break under a new number. That puts them last in their group, so they're cut if no room is left.
- A later log line can add to what aired, which takes those children out of other scripts. Nothing can take back what aired.
- No run asks for the log of a script with no greetings, so its file stays until it's logged as `none` or deleted by hand.
- A started break's script that's missing is written from the cards as they now stand, if the break needs its log. So it may lack a greeting that aired.
- After a run that was cut short, or whose output was lost, the next calls every script "Revised" whose break is still to start.
