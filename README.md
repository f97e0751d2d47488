# Birthday Greetings on Air

Families send a children's channel more birthday cards than its announcers can read. This command fills the channel's short breaks with those greetings. Each run takes new cards, upcoming breaks and the log of what aired, and writes a timed script for each break.

It sets out to greet each child once, within three days of the birthday, with a parent's permission and without a surname. Siblings share a greeting, and children who missed out last year get first choice of places. The program can't catch every slip in a card, so read [Limits](#limits) before you put its scripts on air.

## A morning's work
Run these commands from the project's folder. The first builds the program, as tmp/main. The second starts a *desk*, which is the folder that remembers everything between runs. You only do that once.

    stet build
    tmp/main init tmp/desk

**Before the first break,** send the new cards and the upcoming breaks. The examples give the time with `--now`. Without it, a run goes by the machine's local time.

    tmp/main run tmp/desk --cards example/cards.csv --breaks example/breaks.csv --now "2027-01-07 06:00"

The run says which cards won't be read as they were sent, and which scripts it wrote:

    Card 4 isn't used: no permission is recorded.
    Card 5 repeats card 1, so only one of them is read.
    Card 6 has a message that may reveal a surname, so the message is left out.
    Wrote scripts/2027-01-07_0825.txt
    Wrote scripts/2027-01-08_0825.txt
    0 cards are waiting for a place.

**Read each script, and print it** for the announcer.

    cat tmp/desk/scripts/2027-01-07_0825.txt

This one has two greetings:

    BIRTHDAY GREETINGS
    Thursday 7 January 2027, 08:25
    Break 0:20, script 0:15

    #1  0:00-0:08
    Happy birthday to Mia and Leo, who are both 5 today! Love from Mum and
    Auntie Jo.

    #2  0:08-0:15  OPTIONAL: leave out if time is short
    Happy birthday to Ada, who is 4 today! Have a roaring day, our little
    dinosaur!

**After the break,** send the log of what aired. A greeting only counts once it's in the log.

    tmp/main run tmp/desk --aired example/aired.csv --now "2027-01-07 09:00"

This log says that only #1 was read, so Ada's card moves to the next day:

    Card 3 was dropped. Now: scripted as #2 at 2027-01-08 08:25.
    Revised scripts/2027-01-08_0825.txt
    0 cards are waiting for a place.

**Reprint any script that a run calls "Revised".** Once a break has started, its script is the record to log from. It's left as it stands until the log removes it, even if a child in it is stopped.

**At any time,** you can ask where the cards stand.

    tmp/main status tmp/desk --now "2027-01-07 09:00"

That prints a line for each card that the desk has kept:

    Card  Child  Birthday    Status
       1  Mia    2027-01-07  aired at 2027-01-07 08:25
       2  Leo    2027-01-07  aired at 2027-01-07 08:25
       3  Ada    2027-01-07  scripted as #2 at 2027-01-08 08:25
       5  Mia    2027-01-07  repeats card 1
       6  Ivy    2027-01-08  scripted as #1 at 2027-01-08 08:25
    0 cards are waiting for a place.

The exit code is 0 for success, 1 if the run finished but some lines have to be checked or typed in again, and 2 if it failed. A mistake in a file changes nothing, and nor does a command that gives an option twice, which is refused. A run that was cut short can be run again.

## The files
The three files are UTF-8 CSV with a header row. The columns may come in any order, and others are ignored.

| File | Column | What it holds |
|-|-|-|
| `--cards` | `card` | A number that's never reused. Send it again to correct the card. |
| | `first_name`, `surname`, `born` | The child, with a date of birth such as 2022-01-07. |
| | `permission` | `yes` if a parent's permission is recorded. `no` or a blank stops this card, and `withdrawn` stops every card for this birthday, for good. Anything else stops this card, and has to be typed in again. |
| | `family` (optional) | A reference that just these siblings share. Case and punctuation are ignored. Siblings' cards are screened for each other's surnames. |
| | `town` (optional) | Where the child lives, which is read after their name. See Towns, below. |
| | `message` (optional) | What to read after the greeting. It's left out if the screen finds what may be a surname or a phone number. |
| | `other_names` (optional) | First names or other capitalized words that the message may use. |
| | `checked` (optional) | `yes` if a person has read this line and found no surname in its first name, town or message. A correction has to say so again. |
| `--breaks` | `break` | When it starts, such as 2027-01-07 08:25. |
| | `seconds` | Its length. List it again to change that, or with 0 to cancel it. |
| `--aired` | `break` | A break that has started. |
| | `aired` | The numbers of the greetings that were read, such as `1 2`, or `none`. |

Each file is optional, and may repeat earlier lines. But a repeated line counts afresh, and a card's last line decides. So don't send an old `yes` without the `no` that followed it, or last year's `withdrawn` lines.

## Stopping a card
Send a card's number with `no` to stop that card and no other. Under a new number, a `no` stops nothing. If the card's child, or the child that the line names, still has a card in use once the whole file is in, the run names that card without changing the exit code. If the number belongs to another child's card, that card is stopped, and the run says that the line has to be checked and exits with 1.

Send the number with `withdrawn` to stop every card for that birthday, including any that come later. It can't be undone. A withdrawal follows the family's reference to the child's other surnames, so once Mia Jones of F1 is withdrawn, so is any Mia of F1 with that birthday.

## Repeats and missing details
Cards with the same first name, surname and birthday are repeats, and only one of them is read.

Any other new card is compared with those that have permission for the same year's birthday, aired or not. If one outside its family has the same date of birth, and the same first name or surname, the run asks whether they're for one child and exits with 1. Both stay in use, so if they are, stop one that hasn't aired with `no`.

A card that can't be used as it was typed is *set aside*, and the run says why. For example, it needs a surname, and N/A, none, unknown and tbc count as a missing one.

For a family or a town, N/A, none, nil, no, unknown, tbc and 0 count as blank, whatever their case and punctuation.

## Keeping surnames off the air
Each card is screened for the child's surname and the family's. If the first name has one, the card is set aside. If the town or the message has one, the child is greeted without it, and the run says so without changing the exit code.

Other surnames can only be guessed. So a message is also left out in each of these cases:
- It has the title Mr, Mrs, Ms, Mx or Dr.
- It has @, #, / or _, which may be part of an address or a handle.
- It has more than four digits in all, which may be a phone number.
- It has another viewer's surname, or a capitalized word that's neither a listed first name nor an everyday word.

If you've read a line and found no surname in it, put `yes` under `checked`. That lifts the last of those four rules. It also lets a first name or a town have the surname inside a longer word, so Edward Ward is greeted and Mia Ford is "from Oxford".

## Towns
A town is read after the child's name, as in "Happy birthday to Mia from York, who is 5 today!" A joined greeting has a town only if all its children have the same one. Send a card again to add, change or remove its town.

Like a first name, a town may have letters, spaces, hyphens, periods and apostrophes. Any other, such as `LS1 4AP` or `Leeds, Yorkshire`, is left out with a notice. So is one with the child's or family's surname, which means that Mia York is never "from York".

If a script no longer fits, towns and messages are left out before any child is. A greeting's town and all its messages are read or left out together.

## A daily routine with drafts
Once a break is *issued*, it has a script, and its children get no other place until it's logged. A desk issues every break as soon as it's listed, until it's given `--issue-until`. From then on, breaks after that time are *drafts*. They have no script, and each run plans them afresh, so there's still room for a dropped card, a child who missed out or a late sibling.

Each morning, before the first break, send the new cards, yesterday's log and the breaks for the next few days, and issue just today's:

    tmp/main init tmp/daily
    tmp/main run tmp/daily --cards example/cards.csv --breaks example/breaks.csv --issue-until "2027-01-07 23:59" --now "2027-01-07 06:00"

That writes Thursday's script, and says `1 card is planned but not issued, from 2027-01-08 08:25.` Print the scripts for the announcer, and use `status` to see who's planned for when. The next morning's run puts Ada, who was dropped, first in Friday's script:

    tmp/main run tmp/daily --aired example/aired.csv --issue-until "2027-01-08 23:59" --now "2027-01-08 06:00"

The desk remembers the last time that it was given, so other runs that day don't need one. But it never moves on by itself. A draft that starts has no greetings, and the next run says so and plans its children again. An issued break stays issued, so give the option before or along with the breaks that should be drafts.

## Early greetings
The three days before a birthday are only tried once some break is listed for the birthday or later. A child may still be joined early to a sibling's greeting.

That rule only looks at the latest break on the desk, even one of 0 seconds, and takes every day up to it as fully listed. So list breaks in date order, a whole day at a time. One that's far ahead, or has a mistyped year, lets every birthday before it be greeted early, and canceling it doesn't undo that. A child whose birthday is full may also be greeted early, if the days after it aren't listed yet. And if the channel will be off the air, list a break of 0 seconds after the gap, or the children with birthdays in it won't get the days before.

## Limits
These are the known bugs and gaps, with what you can do about each where there's a way.

### What can wrongly reach the air
- **Two stray quotes can swallow a withdrawal.** If one opens a message and another ends a later one, the lines between them are lost, and the only notice is that a message is left out. Send withdrawals in a run of their own, and check that each gets its notice.
- **A family's second card for one child is still read** after the correction that gave it the reference is "set aside". Stop that card with `no`.
- **A child who has aired is scripted again** if the card is stopped and sent under a new surname. Look at `status` before you stop a card, since it won't show afterward that the card aired.
- **A web address, "miss patel" and a checked "Miss Patel" are read.** The screen also misses "granny patel", "Granny Love", a spelling such as "kowalska" for Kowalski, a street, a phone number in words, and a stranger's surname in a first name or town. It takes a checked line at its word, and can't tell that the two names were swapped. Read each script, and send the card again without those words.
- **A `yes` below a `no` puts the card back in use,** though the run still says that it "isn't used". Put the newest lines last.
- **One child can be taken for two.** No run asks about cards whose dates of birth differ, or whose names both do. Tom and Thomas with one family reference are taken for twins, and so are Leo and "Mia and Leo". Look through `status`, and stop one with `no`.
- **Other slips are taken at face value.** A parent's date of birth gives "who is 45 today", and the message "none" is read. A family of "not known" makes siblings of all who share it. A header such as `family ref` is ignored, so siblings aren't joined or screened for each other's surnames. Mend the file and send it again, but note that a joined greeting stays joined once it's issued, without being screened for the other family's surname.
- **Some text is garbled or mistimed.** An apostrophe that's typed as ´ or a backtick becomes a space, 4½ becomes "41⁄2", and "I ❤️ you" becomes "I you". A keycap emoji stays, and ™ can cost the whole message. Words that are parted only by dots or long dashes are timed too short. Type these as plain words with spaces.

### Who can miss a greeting
- **A change to one card can cut a child from a full script.** Stopping a sibling or sending a repeat with another age or spelling can do that, and a child whose permission comes back may stay cut. Only `status` says who was cut. Lengthen the break if you can.
- **A child is held until their break is logged,** even if it's canceled, so they can miss their last day. Log every break promptly, and keep later ones as drafts.
- **Time can go unused.** A town or a message isn't left out to make room for a waiting child, and a greeting that was booked without them never gains them. Siblings may wait in vain for room together, and a joined greeting is never split. While the breaks are drafts, you can send the cards again without the town, message or family.
- **A mistyped year sticks.** If a card comes with this year under `born`, or with last year in `--now`, it's filed for the wrong year's birthday, and a correction doesn't move it. Stop it with `no`, and use a new number.
- **A line under the wrong number can stop another child.** After a `withdrawn`, nothing brings that birthday back. A `yes` for Mia James under James Smith's number sets his card aside, until you send his line again.
- **Two children can be taken for one,** if they share a birthday and their names differ in no more than an accent. They get one greeting, and a withdrawal stops both. Add a middle name to one card, under a new number.
- **Some real names are set aside, even on a checked line.** That happens to Lucas De Luca, whose first name is a surname plus an S, and to 인우 with the surname 이. Ivy Andrew likewise loses the town St Andrews. Use another name that the child goes by.

### Files, reports and speed
- **A correction replaces the whole card,** so a file without the optional columns wipes them with no notice. Send every column. A file is refused if two columns have one name, even unused ones, so rename one.
- **Some notices are missing.** There's none if a corrected message or town still can't be used, or if last year's card is corrected for this year's birthday, which needs a new number. Nor is there one if the log shows that a child aired twice or after a withdrawal. Check the script and `status`.
- **Sending an old file again can raise false alarms.** A card that aired may be said to have come too late, and one whose surname was mended may be "set aside" each time. Leave out the lines that are settled.
- **Thousands of lines for one child are slow.** 8,000 withdrawals with different references took 12 seconds, and 20,000 repeats with one reference were stopped after eight minutes. Thousands of cards for one family are slow too. Take such a flood out of the file first.

## An older desk
A desk that an earlier version saved still opens, but don't go back to that version afterward. If it's from before drafts, all its breaks count as issued. Its cards stay as they were filed until you do these three things:
1. Send each current card's latest line again. That adds its town, takes a word such as N/A or tbc out of its family and town, and screens it for phone numbers and surnames as a new card would be. It also lets the desk learn the surname, and compare new cards with it.
2. Send each withdrawal for a current birthday again, with the child's name, date of birth and family reference.
3. Use a new number for a card that was filed under a surname such as N/A, which the first step sets aside, and give the real surname. A card that was set aside as the second in a family such as N/A needs a new number too.

Greetings that were already joined stay joined, and two cards that were both filed before the desk asked about look-alikes are never compared.

## What is proved and what is only tested
The compiler proves the statements below for every input, when you run `stet prove --thorough`. The rest is tried on examples and generated cases, by `stet test --thorough --scripts`.

These are **proved** of the greetings that are chosen for each script:
- Their estimated seconds add up to no more than the break, including the optional one.
- No child's birthday is in two of them, across all scripts, or twice in one, or in any once it has aired. Only the log lets a scripted birthday move to another break.
- A birthday counts as aired just when a logged greeting has it, and stays so. The log frees everyone else in that break.
- Each is worded from the cards of just the children that its number stands for in the log.
- Each is read from usable cards, for birthdays within three days of the break.
- They're in order of the priority that they were booked with.
- Once its cards have been found, a booked greeting is only cut if there's no room for it, even with every town and message left out.
- A greeting that was booked with its town and messages only loses them if there's no room, even with those of the later greetings left out. One that was booked without them never gains them.

These are **proved** of the cards after any file has been taken in:
- A card is usable only if its last line said `yes`, or it has no line in the file and was usable before. A withdrawal is never undone. A file with a mistake changes no card.
- A usable card doesn't have the surname that it came with, or any that the desk has kept for its family, as a word of its first name, town or message. A surname of four letters or more isn't inside one of those words either, apart from a first name or town on a checked line, or one that only adds an A, such as Paula Paul. Each part of a double surname counts too, if a space or a hyphen parts them and it isn't a single letter.
- A card that the file adds or corrects has no more than four digits in its message, and only counts as checked if a line for it says so.
- If a filed card's last line in the file isn't a `yes`, and another card for that birthday is still usable, there's a notice that names a usable card of that child.
- If a line isn't a `yes`, and a card is still usable for the first name, surname and nearest birthday that it gives, there's a notice with the line's number and that of the card that's read.
- If any usable card for a birthday has a family reference, the one that's read has one.

It is **proved** of towns that a line that makes a valid card still makes one whatever its town, and the rest of the card is the same.

These are **proved** of issuing and drafts:
- Planning issues just the breaks that are still to start, up to the desk's time if it has one. An issued break stays issued.
- Only an issued break has greetings, or holds a child until its log.
- Planning gives the same result whatever draft places the last run left.
- Planning never moves or frees a child who's held by an issued break.

It is **proved** of what the announcer gets that a page is a heading and then each chosen greeting, once, in order and under its own number. Only such a page is written, for an issued break and under its name, and only after the desk has been saved. Once a break has started, its page is only written if it's missing, and only removed after its log has been saved.

The proofs stop short of these jobs, which are **only tested**:
- Reading the files into lines, saving and loading the desk, giving every issued break its page and a file name of its own, removing pages that are out of date, and saying which to reprint.
- Splitting text into words, and ignoring case and accents. So is the rest of the surname screen: plurals of short surnames, surnames that are split up or spelled another way, EdLi, other families' surnames, the surname on a refused correction, and guessing at unknown ones.
- Telling that two cards are for one child or one family, which birthday a card or a withdrawal covers, following a withdrawal to a child's other surnames, warning that a withdrawal matches no card, and working out a birthday's date. The proofs take cards with different names for different children.
- Which words mean no surname or no family, asking about cards that look alike, and what a checked line lets through.
- Naming the card that's still used when one is set aside, is for another year or has another surname, pointing out a number that belongs to another child, and wording and printing the notices with the right exit code.
- The time estimate, the wording of a greeting, and a page's heading, timings, optional mark and line breaks.
- That a good card is accepted and finds a place, that it's booked with its message when there's room, joining siblings, and giving first choice to children who missed out.
- Finding a booked greeting's cards, and keeping a child on the page when a run plans again or a sibling's card is stopped.
- Which towns can be used, their notices, which one a joined greeting has, and leaving it out along with the messages.
- That adding a town never takes a child out of a script, and that a town with a family surname only costs the town, and not the card.
- Remembering `--issue-until`, who gets a draft place, what's reported of drafts, and when early days are tried.

A generated test checks the first seven rules in NOTES.md, and rule 11's part on towns, over three years, with two breaks a day, late logs and an announcer with an old page. Another does the same with drafts, and checks that each child's place is the one that they'd get if that run issued every break. The tests also cover crashes, two runs at once, and 100,000 cards, which take two or three seconds a run.

Two things are **checked at run time**. The planner only books a break that's issued and hasn't been logged. A saved desk is refused if its cards or places contradict each other.

## Finding your way in the code
NOTES.md has the rules that must always hold, and the smaller ones that this page leaves out. In src/, main.stet takes a run through these stages:
1. playout.stet takes the breaks and the log into schedule.stet.
2. card_file.stet takes the cards into inbox.stet. It reads them with entries.stet, and files them with filing.stet, corrections.stet and withdrawals.stet. notices.stet words what it has to say.
3. planner.stet finds places, and script.stet works out each page.
4. folder.stet saves the desk and the pages.

names.stet and surnames.stet are the surname screen. identity.stet makes the fingerprints that saved desks hold, so its answers must never change.

Tests are filed by subject, and the long runs of the command are in src/stories/. A test sends cards with the helpers in runs.tests, or runs the command with those in main.tests.
