import server/scenarios { CommandResult, run_command, read_file }
import /src/main { send_cards, thursday, with_desk }

test "a day of shortened breaks, odd permissions, checked lines and look-alikes" with scenarios {
  with_desk(() => {
    ada_and_sam = """
      card,first_name,surname,born,permission,family,message
      1,Ada,Okafor,2023-01-07,yes,,"Have a roaring day, our little dinosaur. Lots of love from Mum and Dad. We love you."
      2,Sam,Patel,2021-01-07,yes,,Love from Mum
      """
    expect send_cards(ada_and_sam, "2027-01-07 08:00,30") == CommandResult {
      stdout: """
        Wrote scripts/2027-01-07_0800.txt
        0 cards are waiting for a place.

        """,
    }

    kit = """
      card,first_name,surname,born,permission,family,message
      3,Kit,Novak,2020-01-07,yes,,
      """
    expect send_cards(kit, "2027-01-07 08:00,15") == CommandResult {
      stdout: """
        Revised scripts/2027-01-07_0800.txt
        1 card is waiting for a place.

        """,
    }

    expect read_file(thursday) == """
      BIRTHDAY GREETINGS
      Thursday 7 January 2027, 08:00
      Break 0:15, script 0:11

      #1  0:00-0:05
      Happy birthday to Ada, who is 4 today!

      #2  0:05-0:11  OPTIONAL: leave out if time is short
      Happy birthday to Sam, who is 6 today! Love from Mum.

      """

    no_families = """
      card,first_name,surname,born,permission,family,message
      4,Mia,Jones,2022-01-07,yes,N/A,
      5,Mia,Chen,2019-01-07,yes,n/a,
      6,Taylor,Singh,2018-01-07,yes,none,
      7,Leo,Taylor,2020-01-07,yes,None,
      8,Mia,Jones,2022-01-07,yes,N/A,
      """
    expect send_cards(no_families, "2027-01-07 16:00,120") == CommandResult {
      stdout: """
        Card 8 repeats card 4, so only one of them is read.
        Wrote scripts/2027-01-07_1600.txt
        0 cards are waiting for a place.

        """,
    }

    revoked = """
      card,first_name,surname,born,permission,family,message
      4,Mia,Jones,2022-01-07,revoked,N/A,
      """
    expect send_cards(revoked) == CommandResult {
      exit_code: 1,
      stdout: """
        Card 4 isn't used: permission has to be yes, no, withdrawn or blank.
        Card 4 is stopped, but card 8 is still used for this child.
        0 cards are waiting for a place.

        """,
    }

    checked = """
      card,first_name,surname,born,permission,family,message,checked
      9,Edward,Ward,2022-01-07,yes,,"Love from Mummy, Daddy and Oscar",Yes
      10,Isabella,Bell,2022-01-07,yes,,,
      11,JoHall,Hall,2022-01-07,yes,,,yes
      12,Ivy,Star,2022-01-07,yes,,Love from Granny Star,yes
      13,Noor,Aziz,2022-01-07,yes,,"Have a lovely day, our little star",yes
      14,Uma,Reyes,2022-01-07,yes,,Love from Nanny on 07700 900123,yes
      """
    expect send_cards(checked) == CommandResult {
      exit_code: 1,
      stdout: """
        Card 10 was set aside: first_name includes the surname.
        Card 11 was set aside: first_name includes the surname.
        Card 12 has a message that may reveal a surname, so the message is left out.
        Card 14 has a message that may reveal a surname, so the message is left out.
        Revised scripts/2027-01-07_1600.txt
        0 cards are waiting for a place.

        """,
    }

    lookalikes = """
      card,first_name,surname,born,permission,family,message
      15,Tom,Baker,2021-01-07,yes,,
      16,Thomas,Baker,2021-01-07,yes,,
      17,Ada,Okafor-Lee,2023-01-07,yes,,
      18,Max,Lund,2021-01-07,yes,F1,
      19,Zoe,Lund,2021-01-07,yes,F1,
      """
    expect send_cards(lookalikes) == CommandResult {
      exit_code: 1,
      stdout: """
        Card 16 may be for the same child as card 15.
        Card 17 may be for the same child as card 1.
        Revised scripts/2027-01-07_1600.txt
        0 cards are waiting for a place.

        """,
    }

    expect run_command("status desk --now 2027-01-07T06:00") == CommandResult {
      stdout: """
        Card  Child   Birthday    Status
           1  Ada     2027-01-07  scripted as #1 at 2027-01-07 08:00
           2  Sam     2027-01-07  scripted as #2 at 2027-01-07 08:00
           3  Kit     2027-01-07  scripted as #1 at 2027-01-07 16:00
           4                      no permission
           5  Mia     2027-01-07  scripted as #3 at 2027-01-07 16:00
           6  Taylor  2027-01-07  scripted as #4 at 2027-01-07 16:00
           7  Leo     2027-01-07  scripted as #5 at 2027-01-07 16:00
           8  Mia     2027-01-07  scripted as #2 at 2027-01-07 16:00
           9  Edward  2027-01-07  scripted as #6 at 2027-01-07 16:00
          12  Ivy     2027-01-07  scripted as #7 at 2027-01-07 16:00
          13  Noor    2027-01-07  scripted as #8 at 2027-01-07 16:00
          14  Uma     2027-01-07  scripted as #9 at 2027-01-07 16:00
          15  Tom     2027-01-07  scripted as #10 at 2027-01-07 16:00
          16  Thomas  2027-01-07  scripted as #11 at 2027-01-07 16:00
          17  Ada     2027-01-07  scripted as #12 at 2027-01-07 16:00
          18  Max     2027-01-07  scripted as #13 at 2027-01-07 16:00
          19  Zoe     2027-01-07  scripted as #13 at 2027-01-07 16:00
        0 cards are waiting for a place.

        """,
    }
  })
}
