import server/scenarios { CommandResult, run_command, write_file }
import /src/main { failure, with_desk }

test "two days of drafts, with a dropped card, a late twin and a draft that starts" with scenarios {
  with_desk(() => {
    write_file(
      "cards.csv",
      """
        card,first_name,surname,born,permission,family
        1,Ada,Okafor,2023-01-07,yes,
        2,Sam,Patel,2021-01-07,yes,
        3,Kit,Novak,2020-01-08,yes,
        4,Ivy,Chen,2020-01-08,yes,
        5,Mia,Jones,2022-01-09,yes,F1
        6,Noor,Aziz,2022-01-11,yes,
        """,
    )
    write_file(
      "breaks.csv",
      """
        break,seconds
        2027-01-07 08:00,10
        2027-01-08 08:00,10
        2027-01-09 08:00,12
        """,
    )
    expect run_command(
      "run desk --cards cards.csv --breaks breaks.csv --issue-until 2027-01-07T08:00 --now 2027-01-07T06:00"
    )
      == CommandResult {
        stdout: """
          Wrote scripts/2027-01-07_0800.txt
          3 cards are planned but not issued, from 2027-01-08 08:00.
          1 card is waiting for a place.

          """,
      }

    write_file(
      "cards.csv",
      """
        card,first_name,surname,born,permission,family
        7,Leo,Jones,2022-01-09,yes,F1
        """,
    )
    write_file("aired.csv", "break,aired\n2027-01-07 08:00,1")
    expect run_command("run desk --cards cards.csv --aired aired.csv --now 2027-01-07T09:00")
      == CommandResult {
        stdout: """
          Card 2 was dropped. Now: planned for 2027-01-08 08:00.
          5 cards are planned but not issued, from 2027-01-08 08:00.
          1 card is waiting for a place.

          """,
      }

    expect run_command("status desk --now 2027-01-07T09:00") == CommandResult {
      stdout: """
        Card  Child  Birthday    Status
           1  Ada    2027-01-07  aired at 2027-01-07 08:00
           2  Sam    2027-01-07  planned for 2027-01-08 08:00
           3  Kit    2027-01-08  planned for 2027-01-08 08:00
           4  Ivy    2027-01-08  planned for 2027-01-09 08:00
           5  Mia    2027-01-09  planned for 2027-01-09 08:00
           6  Noor   2027-01-11  waiting
           7  Leo    2027-01-09  planned for 2027-01-09 08:00
        5 cards are planned but not issued, from 2027-01-08 08:00.
        1 card is waiting for a place.

        """,
    }

    write_file("aired.csv", "break,aired\n2027-01-08 08:00,1")
    expect run_command(
      "run desk --aired aired.csv --issue-until 2027-01-31T00:00 --now 2027-01-08T09:00"
    ) == failure("\"aired.csv\", line 2: the break at 2027-01-08 08:00 has no greeting #1")

    write_file(
      "breaks.csv",
      """
        break,seconds
        2027-01-08 16:00,10
        2027-01-09 08:00,0
        2027-01-10 08:00,10
        2027-01-11 08:00,10
        """,
    )
    expect run_command(
      "run desk --breaks breaks.csv --issue-until 2027-01-08T23:59 --now 2027-01-08T09:00"
    )
      == CommandResult {
        stdout: """
          The break at 2027-01-08 08:00 started before it was issued.
          Wrote scripts/2027-01-08_1600.txt
          4 cards are planned but not issued, from 2027-01-10 08:00.
          0 cards are waiting for a place.

          """,
      }

    write_file(
      "cards.csv",
      """
        card,first_name,surname,born,permission,family
        8,Uma,Reyes,2021-01-08,yes,
        """,
    )
    write_file(
      "breaks.csv",
      """
        break,seconds
        2027-01-08 16:00,15
        2027-01-08 18:00,10
        """,
    )
    expect run_command(
      "run desk --cards cards.csv --breaks breaks.csv --issue-until 2027-01-08T12:00 --now 2027-01-08T10:00"
    )
      == CommandResult {
        stdout: """
          Revised scripts/2027-01-08_1600.txt
          4 cards are planned but not issued, from 2027-01-08 18:00.
          0 cards are waiting for a place.

          """,
      }

    expect run_command("status desk --now 2027-01-08T18:00") == CommandResult {
      stdout: """
        Card  Child  Birthday    Status
           1  Ada    2027-01-07  aired at 2027-01-07 08:00
           2  Sam    2027-01-07  awaiting the log for #1 at 2027-01-08 16:00
           3  Kit    2027-01-08  awaiting the log for #2 at 2027-01-08 16:00
           4  Ivy    2027-01-08  awaiting the log for #3 at 2027-01-08 16:00
           5  Mia    2027-01-09  planned for 2027-01-10 08:00
           6  Noor   2027-01-11  planned for 2027-01-11 08:00
           7  Leo    2027-01-09  planned for 2027-01-10 08:00
           8  Uma    2027-01-08  waiting
        The break at 2027-01-08 16:00 needs its log.
        3 cards are planned but not issued, from 2027-01-10 08:00.
        1 card is waiting for a place.

        """,
    }
  })
}
