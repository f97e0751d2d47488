# Birthday Greetings on Air

Fills a children's channel's short breaks with viewers' birthday greetings. Each run takes new cards, upcoming breaks and the log of what aired, and writes a timed script for each break. A *desk* is the folder that remembers all this between runs.

## Running it
Build it with `stet build`, which writes tmp/main. Then:

    tmp/main init tmp/desk
    tmp/main run tmp/desk --cards example/cards.csv --breaks example/breaks.csv --now "2027-01-07 06:00"
    cat tmp/desk/scripts/2027-01-07_0825.txt

That prints:

    BIRTHDAY GREETINGS
    Thursday 7 January 2027, 08:25
    Break 0:20, script 0:15

    #1  0:00-0:08
    Happy birthday to Mia and Leo, who are both 5 today! Love from Mum and
    Auntie Jo.

    #2  0:08-0:15  OPTIONAL: leave out if time is short
    Happy birthday to Ada, who is 4 today! Have a roaring day, our little
    dinosaur!

The log says that only #1 aired, so Ada moves to the next day:

    tmp/main run tmp/desk --aired example/aired.csv --now "2027-01-07 09:00"
    tmp/main status tmp/desk --now "2027-01-07 09:00"

Without `--now`, it goes by the machine's local time. Each file is optional, and may repeat earlier lines. But a repeated line counts afresh, so don't send an old `yes` without the `no` that followed it, or last year's `withdrawn` lines. Reprint any script that a run calls "Revised". Once a break has started, its script is the record to log from, so it's left as it stands until the log removes it, even if a child in it is stopped.

The exit code is 0 for success, 1 if the run finished but some lines have to be checked or typed in again, and 2 if it failed. A mistake in a file changes nothing, and nor does a command that gives an option twice, which is refused. A run that was cut short can be run again.

## A daily routine with drafts
A place is final once its break is *issued*, which gives it a script. A desk issues every break as soon as it's listed, until it's given `--issue-until`. From then on, breaks after that time are *drafts*. They have no script, and each run plans them afresh, so there's still room for a dropped card, a child who missed out or a late sibling.

Each morning, before the first break, send the new cards, yesterday's log and the breaks for the next few days, and issue just today's:

    tmp/main init tmp/daily
    tmp/main run tmp/daily --cards example/cards.csv --breaks example/breaks.csv --issue-until "2027-01-07 23:59" --now "2027-01-07 06:00"

That writes Thursday's script, and says `1 card is planned but not issued, from 2027-01-08 08:25.` Print the scripts for the announcer, and use `status` to see who's planned for when. The next morning's run puts Ada, who was dropped, first in Friday's script:

    tmp/main run tmp/daily --aired example/aired.csv --issue-until "2027-01-08 23:59" --now "2027-01-08 06:00"

The desk remembers the last time that it was given, so other runs that day don't need one. But it never moves on by itself. A draft that starts has no greetings, and the next run says so and plans its children again. An issued break stays issued, so give the option before or along with the breaks that should be drafts.

## Early greetings
The three days before a birthday are only tried once some break is listed for the birthday or later. A child may still be joined early to a sibling's greeting.

That rule only looks at the latest break on the desk, even one of 0 seconds, and takes every day up to it as fully listed. So list breaks in date order, a whole day at a time. One that's far ahead, or has a mistyped year, lets every birthday before it be greeted early, and canceling it doesn't undo that. A child whose birthday is full may also be greeted early, if the days after it aren't listed yet. And if the channel will be off the air, list a break of 0 seconds after the gap, or the children with birthdays in it won't get the days before.

## The files
They're UTF-8 CSV with a header row. Other columns are ignored.

| File | Column | What it holds |
|-|-|-|
| `--cards` | `card` | A number that's never reused. Send it again to correct the card. |
| | `first_name`, `surname`, `born` | The child, with a date of birth such as 2022-01-07. |
| | `permission` | `yes` if a parent's permission is recorded. `no` or a blank stops this card, and `withdrawn` stops every card for this birthday, for good, under any surname that comes with the family's reference. Anything else stops this card, and has to be typed in again. |
| | `family` (optional) | A reference that just these siblings share. Case and punctuation are ignored. Siblings' cards are screened for each other's surnames. |
| | `town` (optional) | Where the child lives, which is read after their name. See Towns, below. |
| | `message` (optional) | What to read after the greeting. It's left out if it may reveal a surname or a phone number. |
| | `other_names` (optional) | First names or other capitalized words that the message may use. |
| | `checked` (optional) | `yes` if a person has read this line and found no surname in its first name, town or message. A correction has to say so again. |
| `--breaks` | `break` | When it starts, such as 2027-01-07 08:25. |
| | `seconds` | Its length. List it again to change that, or with 0 to cancel it. |
| `--aired` | `break` | A break that has started. |
| | `aired` | The numbers of the greetings that were read, such as `1 2`, or `none`. |

## Towns
    Happy birthday to Mia from York, who is 5 today!
    Happy birthday to Leo and Ivy from Stoke-on-Trent, who are both 5 today!

- Like a first name, a town may have letters, spaces, hyphens, periods and apostrophes. A blank, or a word that means no family, such as N/A or tbc, is no town.
- If a town can't be used, such as `LS1 4AP` or `Leeds, Yorkshire`, the child is greeted without it. The run says so, without changing the exit code.
- That includes a town with the child's or family's surname, which is looked for as in a first name. So Mia York is never "from York", and Mia Ford is only "from Oxford" on a checked line. Nothing else is looked for, so a street or a stranger's name in this column is read.
- A joined greeting has a town only if all its children have the same one, ignoring case.
- If a script no longer fits, towns and messages are left out before any child is. A greeting's town and messages go together. They aren't left out to make room for a child who's still waiting, so one child's town can cost another a place.
- Send a card again to add, change or remove its town. One that was filed before there were towns has none until then, and one that was filed as "from tbc" keeps that.

## What a run looks for
- **A stopped card whose child has another in use.** The run names the other card, without changing the exit code. Send `withdrawn` under that card's number to stop every card for its birthday. Tom's card isn't named when Thomas's is stopped.
- **A line without a `yes` under the wrong number.** A `no` stops the card with that number and no other, so under a new number it stops nothing. If the number belongs to another child's card, the run says that the line has to be checked, and exits with 1. And whatever the number, if the child that the line names still has a card in use once the whole file is in, the run names that card, without changing the exit code.
- **A withdrawn child under another surname.** Once Mia Jones of F1 is withdrawn, so is any Mia of F1 with that birthday, whichever came first. The reference may be on the withdrawal's line, or on a card that it stops. A withdrawal that was sent before this rule may have to be sent again, with the child's name, date of birth and reference.
- **No surname.** N/A (with its slash), none, unknown and tbc count as a missing surname, in any case, so a `yes` with one is set aside. Na is a name. A card that was filed under one of them before this rule is still read, so send it again, and then give the child's real surname under a new number.
- **No family.** N/A, none, nil, no, unknown, tbc and 0 count as blank, whatever their case and punctuation. Any other word, such as "not known", makes siblings of all who share it. Cards that were filed under such a word before it counted as blank have to be sent again, and one that was set aside as its family's second card needs a new number. A greeting that's already joined stays joined.
- **Two cards that may be for one child.** A new card that isn't a repeat is compared with those that have permission for the same year's birthday, aired or not. If one outside its family has the same date of birth, and the same first name or surname, the run names the lowest such number and exits with 1. Both stay in use, so if they're one child, stop one that hasn't aired with `no`. It asks only once, even if that run's report is lost, and never about a correction. It misses a card whose date of birth differs, or whose names both do, and Tom and Thomas with one family reference are taken for twins. A card that was filed before this rule is only matched by its surname once it's sent again, and two such cards are never compared.
- **Surnames on a checked line.** The first name may have the child's or family's surname inside it, so Edward Ward is greeted, but not as a word or from a capital, as in "Ed Ward" and "EdWard". The message may have capitalized words and strangers' surnames, in later runs too. It's still left out for a title, a handle, or the child's or family's surname, even inside a word, so Edward Ward's can't say "Edward". The desk takes the checker's word for the rest: a Jones typed as "Edjones" and another family's "Granny Patel" are read.
- **A surname that's spelled another way.** In a message, checked or not, the child's and family's surnames are also looked for with a final y as ies, with ä, ö and ü as ae, oe and ue, and run into a following "family". So "the kellies", "the muellers" and "foxfamily" are left out for Kelly, Müller and Fox. Other spellings get through, such as "kowalska" for Kowalski or "müller" for Mueller, and so do these ones in a first name or a town. A card that was filed before this rule may have to be sent again.
- **Phone numbers.** A message with more than four digits in all is left out, checked or not, with the same notice as for a surname. So "5 today, 7.1" is read, but "5 today, 7.1.27" isn't. A date with slashes never is, since it looks like an address. A number that's spelled in words gets through, and each sibling's message is counted apart. A card that was filed before this rule keeps its digits until it's sent again.

## How sure it is
**Proved,** of the greetings that are chosen for each script:
- Their estimated seconds add up to no more than the break, including the optional one.
- No child's birthday is in two of them, across all scripts, or twice in one, or in any once it has aired. Only the log lets a scripted birthday move to another break.
- A birthday counts as aired just when a logged greeting has it, and stays so. The log frees everyone else in that break.
- Each is worded from the cards of just the children that its number stands for in the log.
- Each is read from usable cards, for birthdays within three days of the break.
- They're in order of the priority that they were booked with.
- Once its cards have been found, a booked greeting is only cut if there's no room for it, even with every town and message left out.
- A greeting that was booked with its town and messages only loses them if there's no room, even with those of the later greetings left out. One that was booked without them never gains them.

**Proved,** of the cards after any file has been taken in:
- A card is usable only if its last line said `yes`, or it has no line in the file and was usable before. A withdrawal is never undone. A file with a mistake changes no card.
- A usable card doesn't have the surname that it came with, or any that the desk has kept for its family, as a word of its first name, town or message. A surname of four letters or more isn't inside one of those words either, apart from a first name or town on a checked line, or one that only adds an A, such as Paula Paul. Each part of a double surname counts too, if a space or a hyphen parts them and it isn't a single letter.
- A card that the file adds or corrects has no more than four digits in its message, and only counts as checked if a line for it says so.
- If a filed card's last line in the file isn't a `yes`, and another card for that birthday is still usable, there's a notice that names a usable card of that child.
- If a line isn't a `yes`, and a card is still usable for the first name, surname and nearest birthday that it gives, there's a notice with the line's number and that of the card that's read.
- If any usable card for a birthday has a family reference, the one that's read has one.

**Proved,** of towns: a line that makes a valid card still makes one whatever its town, and the rest of the card is the same.

**Proved,** of issuing and drafts:
- Planning issues just the breaks that are still to start, up to the desk's time if it has one. An issued break stays issued.
- Only an issued break has greetings, or holds a child until its log.
- Planning gives the same result whatever draft places the last run left.
- Planning never moves or frees a child who's held by an issued break.

**Proved,** of what the announcer gets: a page is a heading and then each chosen greeting, once, in order and under its own number. Only such a page is written, for an issued break and under its name, and only after the desk has been saved. Once a break has started, its page is only written if it's missing, and only removed after its log has been saved.

**Only tested,** and so where those proofs stop:
- Reading the files into lines, saving and loading the desk, giving every issued break its page and a file name of its own, removing pages that are out of date, and saying which to reprint.
- Splitting text into words, and ignoring case and accents. So is the rest of the surname screen: plurals of short surnames, surnames that are split up or spelled another way, EdLi, other families' surnames, the surname on a refused correction, and guessing at unknown ones.
- Telling that two cards are for one child or one family, which birthday a card or a withdrawal covers, following a withdrawal to a child's other surnames, warning that a withdrawal matches no card, and working out a birthday's date. The proofs take cards with different names for different children.
- Which words mean no surname or no family, asking about cards that look alike, and what a checked line lets through.
- Naming the card that's still used when one is set aside, is for another year or has another surname, pointing out a number that belongs to another child, and printing the notices with the right exit code.
- The time estimate, the wording of a greeting, and a page's heading, timings, optional mark and line breaks.
- That a good card is accepted and finds a place, that it's booked with its message when there's room, joining siblings, and giving first choice to children who missed out.
- Finding a booked greeting's cards, and keeping a child on the page when a run plans again or a sibling's card is stopped.
- Which towns can be used, their notices, which one a joined greeting has, and leaving it out along with the messages.
- That adding a town never takes a child out of a script, and that a town with a family surname only costs the town, and not the card.
- Remembering `--issue-until`, who gets a draft place, what's reported of drafts, and when early days are tried.

A generated test checks the first seven rules in NOTES.md, and rule 11's part on towns, over three years, with two breaks a day, late logs and an announcer with an old page. Another does the same with drafts, and checks that each child's place is the one that they'd get if that run issued every break. The tests also cover crashes, two runs at once, and 100,000 cards, which take two or three seconds a run.

**Checked at run time:** the planner only books a break that's issued and hasn't been logged. A saved desk is refused if its cards or places contradict each other.

NOTES.md has any open questions and the smaller rules, including what the surname check can't catch. REVIEWS.md lists the bugs that a review has found.
