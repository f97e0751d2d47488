import server/scenarios { CommandResult, run_command, write_file }
import /src/main { with_desk }

test "two years around 29 February, with a corrected log and last year's misses" with scenarios {
  with_desk(() => {
    // Mia was born on 29 February, which is kept on the 28th this year.
    write_file(
      "cards.csv",
      """
        card,first_name,surname,born,permission,family,town,message
        1,Mia,Jones,2020-02-29,yes,F1,,
        2,Ada,Okafor,2023-02-28,yes,,,
        3,Sam,Patel,2021-02-28,yes,,,
        4,Kit,Novak,2020-02-24,yes,,,
        5,Mia,Smith-Jones,2020-02-29,yes,F1,,
        6,Ivy,Lund,28/02/2021,yes,,,
        """,
    )
    write_file(
      "breaks.csv",
      """
        break,seconds
        2027-02-28 05:00,30
        2027-02-28 08:00,10
        2027-03-01 08:00,5
        """,
    )
    expect run_command("run desk --cards cards.csv --breaks breaks.csv --now 2027-02-28T06:00")
      == CommandResult {
        exit_code: 1,
        stdout: """
          The break at 2027-02-28 05:00 is too late for a script.
          Card 4 came too late for the birthday on 2027-02-24.
          Card 5 was set aside: its family's card 1 has the same first name and birthday.
          Card 6 was set aside: born has to be a date such as 2021-03-09, and not in the future.
          Wrote scripts/2027-02-28_0800.txt
          Wrote scripts/2027-03-01_0800.txt
          0 cards are waiting for a place.

          """,
      }

    // Nothing aired, and Sam's break is canceled.
    write_file("breaks.csv", "break,seconds\n2027-03-01 08:00,0\n2027-03-02 08:00,5")
    write_file("aired.csv", "break,aired\n2027-02-28 08:00,none")
    expect run_command("run desk --breaks breaks.csv --aired aired.csv --now 2027-02-28T09:00")
      == CommandResult {
        stdout: """
          Card 1 was dropped. Now: scripted as #1 at 2027-03-02 08:00.
          Card 2 was dropped. Now: waiting.
          Revised scripts/2027-03-01_0800.txt
          Wrote scripts/2027-03-02_0800.txt
          1 card is waiting for a place.

          """,
      }

    // The log is corrected: Mia aired after all, so Ada gets her new place.
    write_file("aired.csv", "break,aired\n2027-02-28 08:00,1")
    expect run_command("run desk --aired aired.csv --now 2027-02-28T10:00") == CommandResult {
      stdout: """
        Revised scripts/2027-03-02_0800.txt
        0 cards are waiting for a place.

        """,
    }

    expect run_command("status desk --now 2027-02-28T10:05") == CommandResult {
      stdout: """
        Card  Child  Birthday    Status
           1  Mia    2027-02-28  aired at 2027-02-28 08:00
           2  Ada    2027-02-28  scripted as #2 at 2027-03-02 08:00
           3  Sam    2027-02-28  cut from #1 at 2027-03-01 08:00, and held until its log
           4  Kit    2027-02-24  missed out
           5                     set aside
        0 cards are waiting for a place.

        """,
    }

    // Sam is only freed once his birthday is no longer near.
    write_file("aired.csv", "break,aired\n2027-03-01 08:00,none\n2027-03-02 08:00,2")
    expect run_command("run desk --aired aired.csv --now 2027-03-04T06:00") == CommandResult {
      stdout: """
        Card 3 was dropped. Now: missed out.
        0 cards are waiting for a place.

        """,
    }

    // A year later there's room for one greeting, and it goes to Sam.
    write_file(
      "cards.csv",
      """
        card,first_name,surname,born,permission,family,town,message
        11,Ada,Okafor,2023-02-28,yes,,,
        12,Sam,Patel,2021-02-28,yes,,,
        13,Kit,Novak,2020-02-24,yes,,,
        14,Mia,Jones,2020-02-29,yes,F1,LS1 4AP,love from the chens
        15,Leo,Chen,2022-06-01,no,F1,,
        """,
    )
    write_file("breaks.csv", "break,seconds\n2028-02-28 08:00,5")
    expect run_command("run desk --cards cards.csv --breaks breaks.csv --now 2028-02-27T06:00")
      == CommandResult {
        stdout: """
          Card 15 isn't used: no permission is recorded.
          Card 14 has a message that may reveal a surname, so the message is left out.
          Card 14 has a town that can't be used, so the town is left out.
          Wrote scripts/2028-02-28_0800.txt
          3 cards are waiting for a place.

          """,
      }

    expect run_command("status desk --now 2028-02-27T06:05") == CommandResult {
      stdout: """
        Card  Child  Birthday    Status
           1  Mia    2027-02-28  aired at 2027-02-28 08:00
           2  Ada    2027-02-28  aired at 2027-03-02 08:00
           3  Sam    2027-02-28  missed out
           4  Kit    2027-02-24  missed out
           5                     set aside
          11  Ada    2028-02-28  waiting
          12  Sam    2028-02-28  scripted as #1 at 2028-02-28 08:00
          13  Kit    2028-02-24  waiting, with priority
          14  Mia    2028-02-29  waiting
        3 cards are waiting for a place.

        """,
    }
  })
}
