# Notes

## Open questions
SPEC.md is a brief, so these were decided here. Each leans toward a missed greeting over a broken rule.

- **How near is "near"?** Up to three days before or after the birthday.
- **When are two cards for the same child?** When the first name, the surname and the day and month of birth agree, whoever sent them. So two children who share all of those get one greeting, and "Tom" and "Thomas" are taken for two children, since they can't be told from twins.
- **How is a surname recognized in a message?** The child's own is known. Anyone else's can only be guessed, so a message with an unexplained capitalized word isn't read. Someone else's surname gets through if it's typed in lower case or is an everyday word, such as Love. Should messages be read at all?
- **What if a break's log never comes?** Its greetings may have aired, so they get no other place. They don't count as aired either.
- **Does the optional greeting count toward the break's length?** Yes. The script fits even if all of it is read.

## Rules that must always hold
1. No child is greeted twice for one birthday.
2. A greeting counts only once the log says that it aired.
3. A script fits its break in whole estimated seconds, with its optional last greeting.
4. A card without recorded parental permission is never used.
5. Surnames never appear.
6. A dropped card goes back in the queue, and is only ever read while the birthday is near.
7. A child who missed out last year gets a place before one who didn't.
