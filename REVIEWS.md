# Reviews
These are as they were written. Since then, the first review's bug 1 and the second's bugs 1 to 4 have been fixed. So have four of the gaps: a `no` under a new number now names the card that's still used, a surname of N/A or "unknown" is missing, "mueller" is left out for Müller, and "tbc" is no family or town.

## 7 January 2027, at 2746683
I read the code and tried the built program: corrections, withdrawals and siblings in different orders, odd towns and surnames, extreme dates and lengths, files that were cut short, links and pipes, eight runs at once, killed runs, and 100,000 cards (3.5 s). In 250 random seasons (5,500 runs, half with drafts), no script overran, no child was greeted twice or without permission, and adding a town never cut a child.

Each case starts from a new desk, at `--now "2027-01-07 06:00"` unless it gives a time, and has a 30-second break at 2027-01-07 08:25 unless it gives a length. Cards are written as `card,first_name,surname,born,permission,family,town`.

### Bugs, worst first
1. **A child is scripted after permission was withdrawn, if her family's next card has another surname.**
   - Input: run `1,Mia,Jones,2022-01-07,withdrawn,F1,`, and then `2,Mia,Smith-Jones,2022-01-07,yes,F1,`.
   - Right: card 2 isn't used. `withdrawn` "stops every card for this birthday, for good" (README.md), and NOTES.md takes these two names for one child when they have the same family reference.
   - Got: the first run warns that no card matches yet. The second scripts "Happy birthday to Mia, who is 5 today!", with no notice and exit code 0. If card 1 is sent as `yes`, then `withdrawn`, then `no`, card 2 is scripted and no run warns at all.
2. **Correcting the year of birth leaves the card on next year's birthday, so the child misses this one.**
   - Input: run `1,Mia,Jones,2027-01-07,yes,,`, with this year typed by mistake. Then correct it with `1,Mia,Jones,2022-01-07,yes,,`.
   - Right: Mia is scripted today, or the run says that she needs a new number. README.md says to send a card again to correct it, and NOTES.md allows a corrected age.
   - Got: the correction is accepted with no notice and exit code 0, and the script says "No greetings for this break." Only `status` shows that she's waiting for 2028-01-07.
3. **Withdrawing one sibling takes the other off the script, and gives her time to a child who had been cut.**
   - Input: with a 20-second break, run `1,Mia,Jones,2022-01-07,yes,F1,`, `2,Leo,Jones,2022-01-07,yes,F1,`, `3,Ada,Okafor,2023-01-07,yes,,` and `4,Sam,Patel,2021-01-07,yes,,`. Shorten it to 12 seconds, which leaves Mia and Leo, then Ada. Then run `2,,,,withdrawn,,`.
   - Right: Mia and Ada are read, in 10 seconds. "If a joined greeting loses a child, the others stay in that script under a new number" (NOTES.md).
   - Got: Ada and Sam are read. Mia is cut and held until the log, which only `status` says.
4. **A late correction isn't reported once the next birthday is the nearest.**
   - Input: air `1,Mia,Jones,2022-01-07,yes,,`. At 2028-01-07 06:00, with a break that day, run `1,Mia,Jones,2022-01-07,yes,,Hull`.
   - Right: "Card 1 came too late for the birthday on 2027-01-07", as NOTES.md says under Towns, and as a run in February 2027 does say.
   - Got: no notice, and no greeting. So someone who resends the card for this year's birthday isn't told that it won't be read.
5. **An unchanged card that aired "came too late" each time that its file is resent.**
   - Input: run `1,Mia,Jones,2022-01-07,yes,F1,York` and `2,Leo,York,2020-05-01,yes,F1,`. Send the same file with the log of Mia's greeting on 12 January, and again on the 13th.
   - Right: no notice. Nothing has changed, files may repeat earlier lines, and the card came in time.
   - Got: "Card 1 came too late for the birthday on 2027-01-07" both times.
6. **An apostrophe that's typed as ´ or a backtick garbles a town or a message.**
   - Input: the town ``King`s Lynn`` or `King´s Lynn`, or the message `We´re so proud`.
   - Right: it's read as an apostrophe, or left out with the notice, since a town can't have that character.
   - Got: "from King s Lynn", with no notice. With ´, a stray accent follows the space.
7. **Siblings lose a town that differs only in case, if it has ß.**
   - Input: `1,Mia,Jones,2022-01-07,yes,F1,Gießen` and `2,Leo,Jones,2022-01-07,yes,F1,GIESSEN`.
   - Right: "Mia and Leo from Gießen", since case is ignored.
   - Got: no town.
8. **Two unused columns with one name get the whole file refused.**
   - Input: a cards file whose header ends in `notes,notes`.
   - Right: it's taken in, since "other columns are ignored" (README.md).
   - Got: "two columns have the same name", and exit code 2.

### For the owner to decide
These are known gaps or look deliberate. I saw each one, and each could hurt a family.

Permission:
- A `no` under a new number says "isn't used", with exit code 0, while the same child's earlier card stays on the script.
- Resending an old `yes` line, as one might to add a town, undoes a later `no` without a notice.
- A stray quote that opens one message, and another that ends a later one, swallow the lines between them. A `withdrawn` line there is lost, and the only notice is that a message is left out.

Surnames and addresses that are read:
- A stranger's or a relative's: "love from granny patel", "From Granny Love", the first name "Al Smith" on a card for Kay, and the towns "Mrs Patel" and "Acacia Avenue". A phone number in words is read too.
- The child's own, spelled another way: "mueller" for Müller, "kowalska" for Kowalski, and "granny brown" for SmithBrown.
- On a checked line, "Edjones" and "Granny Patel". And if a joined sibling's card is moved to another family, the greeting stays joined, so its checked message can give the other child's surname.

Greeted twice:
- Mia Jones airs. Her card is stopped with `no`, and a new one comes as Mia Smith-Jones with the same family reference. She's scripted again the next day, with no warning.
- Tom and Thomas with one family reference are read as twins. Al and Alan Kay, whose years of birth differ, are both read. Neither pair is asked about.

Not greeted:
- One child's town can cost another their greeting. With Mia and Leo both on their last near day and one 10-second break, both are read. If Mia's card comes with "York", Leo gets no place. That follows the rules for messages, as the ticket asks, but README.md said that towns go "before any child", so I've corrected it.
- A child whose evening break is canceled on their last near day misses out, though an earlier break is empty, and the run doesn't say so. A child whose break is never logged gets no other place either.
- Twins whose names differ only in an accent, such as Bảo An and Bảo Ân, are taken for a repeat.
- The Korean child 인우 with the surname 이 is set aside for including it, even on a checked line.

Other:
- A greeting that was booked without its town and message never gets them, even if the message is removed and the break goes from 8 seconds to 60.
- Any age is read, so a parent's date of birth gives "who is 45 today". So are placeholders, as in "from tbc" and the message "none".
- A family reference of "tbc" joins strangers. It's slow too: 4,000 such cards for one fortnight take 7 s, and 12,000 take 93 s.
- One break with a mistyped year, such as 2072, has children greeted three days early.

## 7 January 2027, a second review, at 72a8095
I looked where the first review didn't: the command line, whether notices are true, mistyped card numbers, permission that comes back, pages that await their log, repeats that change a greeting, and odd messages.

These held:
- In 200 random seasons with no towns (4,000 runs), the scripts, reports and exit codes matched those of a desk that was started on the build from before towns, and in most seasons upgraded partway.
- In 100 two-year seasons (3,000 runs, half with drafts), every place matched a separate model of the rules for priority and days. Those had no siblings or messages.
- A run whose save failed could be run again. With five years of 20,000 cards a year, a run took a second.

Cases start and are written as above.

### Bugs, worst first
1. **If a file option is given twice, the first file is ignored, even if it has a withdrawal.**
   - Input: run `1,Mia,Jones,2022-01-07,yes,,`. Then run with `--cards withdrawals.csv --cards new.csv`, where the first has `1,,,,withdrawn,,` and the second has `2,Ada,Okafor,2023-01-07,yes,,`.
   - Right: both files are taken in, or the command is refused. A run that succeeds mustn't lose a withdrawal.
   - Got: Mia stays on the script, with no notice and exit code 0. `--breaks` and `--aired` do the same, so a child whom only the first of two logs has as aired is dropped, and scripted again.
2. **The run says that a card "isn't used" for want of permission, while it's on the script.**
   - Input: run `1,Mia,Jones,2022-01-07,yes,,`. Then run a file with `1,Mia,Jones,2022-01-07,no,,` above that line, as a sheet that has its newest rows first would.
   - Right: the last line counts, so the report mustn't tell the operator that the card is out of use.
   - Got: just "Card 1 isn't used: no permission is recorded", and exit code 0. Mia is still scripted.
3. **A line that names one child stops another without a warning, if its number is mistyped.**
   - Input: run `1,Mia,Jones,2022-01-07,yes,,` and `3,Ada,Okafor,2023-01-07,yes,,`. Then run `3,Mia,Jones,2022-01-07,no,,`.
   - Right: stopping card 3 is the safe course, but the run says that the number belongs to another child's card and exits with 1, as it does for a `yes`. README.md gives that code for lines that have to be checked.
   - Got: the usual "Card 3 isn't used", and exit code 0. Ada is cut, and Mia, whose parent said no, is read. A new card with a blank permission and a used number cuts that number's child in the same way.
4. **A page is rewritten after its break has aired, so it no longer shows what has to be logged.**
   - Input: with a second break on the 8th, run `1,Mia,Jones,2022-01-07,yes,F1,`, `2,Leo,Jones,2022-01-07,yes,F1,` and `3,Ada,Okafor,2023-01-07,yes,,`. Both greetings air. At 09:00, before the log, run `2,,,,withdrawn,,`.
   - Right: the page still has a number for Mia. When a joined greeting loses a child, "the others stay in that script" (NOTES.md).
   - Got: the 08:25 script is "Revised", and has only Ada's #2. If the log is filled in from that reprint, Mia is scripted again for the 8th. A past page can gain a greeting too: one that had been cut for time appears when another is stopped.
5. **A child is read twice, though the run has found her second card and says that it was set aside.**
   - Input: run `1,Mia,Jones,2022-01-07,yes,F1,` and `2,Mia,Smith-Jones,2022-01-07,yes,,`. The run asks whether they're one child. Send card 2 again with the family F1.
   - Right: Mia is read once. "A card is set aside if its family already has one with permission for the same first name and birthday" (NOTES.md). If the rule that keeps a correction's earlier version is to win, the run has to say that card 2 is still read.
   - Got: "Card 2 was set aside: its family's card 1 has the same first name and birthday", with exit code 1. The script still greets Mia as both #1 and #2.
6. **A child whose permission comes back doesn't return to the script.**
   - Input: with a 12-second break, run the three cards of bug 4, which take 11 seconds. Run `2,,,,no,,`, and then Leo's `yes` line again.
   - Right: all three are read again. "A greeting whose permission comes back returns to its script, even if that cuts one that took its time meanwhile" (NOTES.md).
   - Got: Leo is cut and held until the log, though nobody has taken his time. The run only says "0 cards are waiting for a place". A child with no sibling stays cut too, if it was a dropped card that took the time.
7. **One child's repeat card takes another child out of an issued script.**
   - Input: with a 10-second break, run `1,Charlotte,Jones,2018-01-05,yes,,`, then `3,Ada,Okafor,2023-01-07,yes,,`, and then `5,Charlotte,Jones,2017-01-05,yes,F1,`, a repeat whose year is one out.
   - Right: Ada stays. "A greeting that has an issued place is never displaced by another child's new card" (NOTES.md).
   - Got: Charlotte becomes 10, which takes a second more, and Ada is cut. The only notice is that card 5 repeats card 1. A repeat that spells Annmarie as Ann-Marie can cut that child's own greeting.
8. **A web address or the title Miss is read, with its surname.**
   - Input: Mia Jones's message is `see www.patelfamily.co.uk`, `love from miss patel` or `love from doctor patel`. Or it's `Love from Miss Patel`, on a checked line.
   - Right: it's left out. "A message isn't read if it has a title such as Mrs, an address or handle" (NOTES.md), and a checked one is "still left out for a title" (README.md). "We miss you" has to stay readable.
   - Got: each is read, with no notice.
9. **A child whose first name is the surname plus an S can't be greeted, even on a checked line.**
   - Input: Lucas De Luca, Nicolas Nicola or Hans Han, with `checked` as `yes`.
   - Right: each is greeted, as Gianluca De Luca is. On a checked line the surname "has to be a word of its own or start at a capital" (NOTES.md).
   - Got: "set aside: first_name includes the surname". Ivy Andrew loses the town St Andrews in the same way.
10. **A corrected message or town that still can't be used gets no notice.**
    - Input: run Mia Jones with the town `LS1 4AP` and the message `Love from Granny Jones`, which are both reported. Correct them to `Leeds, Yorkshire` and `Love from Granny Sue`.
    - Right: both notices again, since they're given as a card "is filed or changed" (NOTES.md).
    - Got: no notice, as if the corrections had worked. Both are left out.
11. **A file that mends a surname as NOTES.md says exits with 1 whenever it's resent.**
    - Input: run a file with `1,Mia,Jnoes,2022-01-07,yes,F1,`, `1,Mia,Jnoes,2022-01-07,no,F1,` and `2,Mia,Jones,2022-01-07,yes,F1,`, twice.
    - Right: exit code 0 both times. Files may repeat earlier lines, and there's nothing to fix.
    - Got: "Card 1 was set aside", and exit code 1, on the second run and still in September.
12. **Words that are parted by dots or long dashes are timed too short.**
    - Input: with a 7-second break, Mia's message is `love from mum...dad...nan...pop...and...the...cat`.
    - Right: the greeting's 17 words take 8 seconds, as they do with spaces, so the message is left out.
    - Got: it's timed at 7 seconds, and read.
13. **A fraction is garbled, and some emoji aren't removed.**
    - Input: the messages `no longer 4½`, `You are 5️⃣ today` and `Best girl ever™️`.
    - Right: the first still says four and a half, and "emoji are removed from messages" (NOTES.md).
    - Got: "no longer 41⁄2", and a 5 that keeps its keycap. The third is left out, as one that "may reveal a surname".

### For the owner to decide
These are known gaps or look deliberate, and aren't in the first review. I saw each one.

Permission:
- A `withdrawn` line for Mia under Ada's number withdraws both, with exit code 0. Nothing can bring Ada's birthday back, not even a new number.
- If the log shows that a withdrawn child was read from an old page, or that one child aired in two breaks, the run says nothing.

Surnames that are read:
- A blank surname is refused, but N/A or "unknown" is accepted. With the whole name under `first_name`, the script says "Happy birthday to Mia Jones". Swapped names give "Happy birthday to Jones".
- A header such as `family ref` is ignored without a word, so siblings aren't joined, or screened for each other's surnames.

Greeted twice:
- Once a card is stopped or set aside, `status` no longer shows that it aired. NOTES.md tells the operator to check just that before mending a name under a new number, and the new card is scripted with no warning.
- With one family reference and dates of birth a day apart, a greeting says "to Mia, who is 5 today, and to Mia, who will be 5 tomorrow". A card for "Mia and Leo" and one for Leo give "Mia and Leo and Leo". Neither is asked about.

Not greeted:
- On their last near day, twins both miss out if the only break that's long enough for the pair is partly taken, though two empty breaks could hold one each.
- A joined greeting is never split when its break is shortened, so 5 seconds hold nobody. And lengthening a shortened break from 5 seconds to 8 can cut the child who was in it, as the pair comes back.
- Two children called Mia Jones who share a birthday get one greeting, though their ages, families and towns all differ. Either family's withdrawal stops both.
- A `yes` for Mia James under James Smith's number is refused, and sets his card aside too. The notice is the same as when his card is kept.
- One run with last year in `--now`, an easy slip in January, files its cards for last year's birthdays. Running it again with the right date neither mends that nor says so.

Other:
- A correction from a file that has only the required columns and `town` wipes the card's message and family, with no notice.
- Words that are once typed under `surname` by mistake, even on a `no` line, are surnames for good. After "so proud of you", other unchecked cards lose "We are so proud of you".
- `I ❤️ you` is read as "I you".
- A flood of repeats for one child is slow if they have a family reference: 2,000 take 0.8 s, 4,000 take 6.5 s, and I stopped 20,000 after about eight minutes. It would take something like a stuck web form to send so many.
