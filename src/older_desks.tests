// These tests open desks that earlier versions saved, oldest first, and send their cards again.
import server/scenarios { read_file, run_command, write_file }
import ./main { friday, greetings_at, send_cards, with_desk }
import ./runs { after_runs }

// This was saved before the desk kept surnames.
const desk_before_family_screen: Str = embed "golden/desk_before_family_screen.json"

test "an older desk is screened when its cards are sent again" {
  expect after_runs([""], desk_before_family_screen).spoken().contains("EdJones")
  again = """
    1,Mia,Jones,2022-01-07,F1,yes,love from all the patels
    2,Leo,Patel,2022-01-07,F1,yes
    3,EdJones,Jones,2022-01-07,,yes
    """
  expect after_runs([again], desk_before_family_screen).spoken()
    == "Happy birthday to Mia and Leo, who are both 5 today!"
}

// This was saved while N/A was a family. It has cards 1 and 2 below, and Mia Chen's 3 set aside.
// Card 4 is Tom Baker's, with a phone number, and card 5 is for a birthday that has passed.
const desk_with_placeholder_family: Str = embed "golden/desk_with_placeholder_family.json"

test "strangers filed under N/A are parted when sent again, but one set aside needs a new number" {
  again = """
    1,Mia,Jones,2022-01-07,N/A,yes
    2,Leo,Patel,2021-01-07,N/A,yes
    3,Mia,Chen,2019-01-07,N/A,yes
    6,Mia,Chen,2019-01-07,N/A,yes
    """
  outcome = after_runs([again], desk_with_placeholder_family)
  expect outcome.notices == ["3 was set aside: its number belongs to another child's card"]
  expect outcome.spoken().count("Happy birthday") == 4 and not outcome.spoken().contains("and to")
}

test "an older desk's card is only compared by its surname once it's sent again" {
  again = "4,Tom,Baker,2020-01-07,,yes,,\n5,Ivy,Lund,2020-01-01,,yes,,\n"
  thomas = "7,Thomas,Baker,2020-01-07,,yes"
  warning = "7 may be for the same child as card 4"
  expect after_runs([thomas], desk_with_placeholder_family).notices == []
  expect after_runs([again, thomas], desk_with_placeholder_family).notices == [warning]
  expect after_runs(["7,Tom,Lee,2020-01-07,,yes"], desk_with_placeholder_family).notices
    == [warning]
}

test "an older desk's phone number is left out when its card is sent again" {
  again = "4,Tom,Baker,2020-01-07,,yes,ring 07700 900123"
  expect after_runs([again], desk_with_placeholder_family)
    .spoken()
    .ends_with("to Tom, who is 7 today!")
}

// It has an empty break on Thursday, and Mia in Friday's.
const desk_before_drafts: Str = embed "golden/desk_before_drafts.json"

test "every break in an older desk counts as issued" with scenarios {
  with_desk(() => {
    write_file("desk/desk.json", desk_before_drafts)
    expect run_command("run desk --issue-until 2027-01-01T00:00 --now 2027-01-07T06:00").stdout
      == """
        Wrote scripts/2027-01-07_0800.txt
        Wrote scripts/2027-01-08_0800.txt
        0 cards are waiting for a place.

        """
    expect read_file(friday)?.contains("Mia") == true
  })
}

test "an older desk's card has no town until it's sent again" with scenarios {
  with_desk(() => {
    write_file("desk/desk.json", desk_before_drafts)
    _ = run_command("run desk --now 2027-01-07T06:00")
    expect greetings_at("08_0800") == ["Happy birthday to Mia, who is 5 today!"]
    _ = send_cards("card,first_name,surname,born,permission,town\n1,Mia,Jones,2022-01-08,yes,York")
    expect greetings_at("08_0800") == ["Happy birthday to Mia from York, who is 5 today!"]
  })
}

// This has card 1 for Kit Marsh with the surname N/A. Sam Kelly's card 2 says "love from the
// kellies", and Uma Müller's card 3 says "love from the muellers".
const desk_with_surnames_read: Str = embed "golden/desk_with_surnames_read.json"

test "an older desk's card with a placeholder is set aside when it's sent again" {
  expect after_runs([""], desk_with_surnames_read).spoken().contains("Kit Marsh")
  outcome = after_runs(["1,Kit Marsh,N/A,2019-01-07,,yes"], desk_with_surnames_read)
  expect outcome.notices == ["1 was set aside: surname is missing, and is needed to spot repeats"]
  expect not outcome.spoken().contains("Kit")
}

test "an older desk's respelled surnames are left out when their cards are sent again" {
  again = """
    2,Sam,Kelly,2020-01-07,,yes,love from the kellies
    3,Uma,Müller,2021-01-07,,yes,love from the muellers
    """
  expect after_runs([""], desk_with_surnames_read).spoken().count("love from") == 2
  spoken = after_runs([again], desk_with_surnames_read).spoken()
  expect spoken.contains("Sam") and spoken.contains("Uma") and not spoken.contains("love from")
}
