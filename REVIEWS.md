# Reviews

## 7 January 2027, at 2746683
I read the code and tried the built program: corrections, withdrawals and siblings in different orders, odd towns and surnames, extreme dates and lengths, files that were cut short, links and pipes, eight runs at once, killed runs, and 100,000 cards (3.5 s). In 250 random seasons (5,500 runs, half with drafts), no script overran, no child was greeted twice or without permission, and adding a town never cut a child.

Each case starts from a new desk, at `--now "2027-01-07 06:00"` unless it gives a time, and has a 30-second break at 2027-01-07 08:25 unless it gives a length. Cards are written as `card,first_name,surname,born,permission,family,town`.

### Bugs, worst first
1. **A child is scripted after permission was withdrawn, if her family's next card has another surname.**
   - Input: run `1,Mia,Jones,2022-01-07,withdrawn,F1,`, and then `2,Mia,Smith-Jones,2022-01-07,yes,F1,`.
   - Right: card 2 isn't used. `withdrawn` "stops every card for this birthday, for good" (README.md), and NOTES.md takes these two names for one child when they have the same family reference.
   - Got: the first run warns that no card matches yet. The second scripts "Happy birthday to Mia, who is 5 today!", with no notice and exit code 0. If card 1 is sent as `yes`, then `withdrawn`, then `no`, card 2 is scripted and no run warns at all.
2. **Correcting the year of birth leaves the card on next year's birthday, so the child misses this one.**
   - Input: run `1,Mia,Jones,2027-01-07,yes,,`, with this year typed by mistake. Then correct it with `1,Mia,Jones,2022-01-07,yes,,`.
   - Right: Mia is scripted today, or the run says that she needs a new number. README.md says to send a card again to correct it, and NOTES.md allows a corrected age.
   - Got: the correction is accepted with no notice and exit code 0, and the script says "No greetings for this break." Only `status` shows that she's waiting for 2028-01-07.
3. **Withdrawing one sibling takes the other off the script, and gives her time to a child who had been cut.**
   - Input: with a 20-second break, run `1,Mia,Jones,2022-01-07,yes,F1,`, `2,Leo,Jones,2022-01-07,yes,F1,`, `3,Ada,Okafor,2023-01-07,yes,,` and `4,Sam,Patel,2021-01-07,yes,,`. Shorten it to 12 seconds, which leaves Mia and Leo, then Ada. Then run `2,,,,withdrawn,,`.
   - Right: Mia and Ada are read, in 10 seconds. "If a joined greeting loses a child, the others stay in that script under a new number" (NOTES.md).
   - Got: Ada and Sam are read. Mia is cut and held until the log, which only `status` says.
4. **A late correction isn't reported once the next birthday is the nearest.**
   - Input: air `1,Mia,Jones,2022-01-07,yes,,`. At 2028-01-07 06:00, with a break that day, run `1,Mia,Jones,2022-01-07,yes,,Hull`.
   - Right: "Card 1 came too late for the birthday on 2027-01-07", as NOTES.md says under Towns, and as a run in February 2027 does say.
   - Got: no notice, and no greeting. So someone who resends the card for this year's birthday isn't told that it won't be read.
5. **An unchanged card that aired "came too late" each time that its file is resent.**
   - Input: run `1,Mia,Jones,2022-01-07,yes,F1,York` and `2,Leo,York,2020-05-01,yes,F1,`. Send the same file with the log of Mia's greeting on 12 January, and again on the 13th.
   - Right: no notice. Nothing has changed, files may repeat earlier lines, and the card came in time.
   - Got: "Card 1 came too late for the birthday on 2027-01-07" both times.
6. **An apostrophe that's typed as ´ or a backtick garbles a town or a message.**
   - Input: the town ``King`s Lynn`` or `King´s Lynn`, or the message `We´re so proud`.
   - Right: it's read as an apostrophe, or left out with the notice, since a town can't have that character.
   - Got: "from King s Lynn", with no notice. With ´, a stray accent follows the space.
7. **Siblings lose a town that differs only in case, if it has ß.**
   - Input: `1,Mia,Jones,2022-01-07,yes,F1,Gießen` and `2,Leo,Jones,2022-01-07,yes,F1,GIESSEN`.
   - Right: "Mia and Leo from Gießen", since case is ignored.
   - Got: no town.
8. **Two unused columns with one name get the whole file refused.**
   - Input: a cards file whose header ends in `notes,notes`.
   - Right: it's taken in, since "other columns are ignored" (README.md).
   - Got: "two columns have the same name", and exit code 2.

### For the owner to decide
These are known gaps or look deliberate. I saw each one, and each could hurt a family.

Permission:
- A `no` under a new number says "isn't used", with exit code 0, while the same child's earlier card stays on the script.
- Resending an old `yes` line, as one might to add a town, undoes a later `no` without a notice.
- A stray quote that opens one message, and another that ends a later one, swallow the lines between them. A `withdrawn` line there is lost, and the only notice is that a message is left out.

Surnames and addresses that are read:
- A stranger's or a relative's: "love from granny patel", "From Granny Love", the first name "Al Smith" on a card for Kay, and the towns "Mrs Patel" and "Acacia Avenue". A phone number in words is read too.
- The child's own, spelled another way: "mueller" for Müller, "kowalska" for Kowalski, and "granny brown" for SmithBrown.
- On a checked line, "Edjones" and "Granny Patel". And if a joined sibling's card is moved to another family, the greeting stays joined, so its checked message can give the other child's surname.

Greeted twice:
- Mia Jones airs. Her card is stopped with `no`, and a new one comes as Mia Smith-Jones with the same family reference. She's scripted again the next day, with no warning.
- Tom and Thomas with one family reference are read as twins. Al and Alan Kay, whose years of birth differ, are both read. Neither pair is asked about.

Not greeted:
- One child's town can cost another their greeting. With Mia and Leo both on their last near day and one 10-second break, both are read. If Mia's card comes with "York", Leo gets no place. That follows the rules for messages, as the ticket asks, but README.md said that towns go "before any child", so I've corrected it.
- A child whose evening break is canceled on their last near day misses out, though an earlier break is empty, and the run doesn't say so. A child whose break is never logged gets no other place either.
- Twins whose names differ only in an accent, such as Bảo An and Bảo Ân, are taken for a repeat.
- The Korean child 인우 with the surname 이 is set aside for including it, even on a checked line.

Other:
- A greeting that was booked without its town and message never gets them, even if the message is removed and the break goes from 8 seconds to 60.
- Any age is read, so a parent's date of birth gives "who is 45 today". So are placeholders, as in "from tbc" and the message "none".
- A family reference of "tbc" joins strangers. It's slow too: 4,000 such cards for one fortnight take 7 s, and 12,000 take 93 s.
- One break with a mistyped year, such as 2072, has children greeted three days early.
