// Plays out generated days at the channel, and judges the rules by the printed pages alone.
import ./card_file
import ./cards { Birthday, Form }
import ./desk { Desk }
import ./planner
import ./playout
import ./samples { at }
import ./script
import ./start { Start }

table Child | first_name: Str | surname: Str | day: Int | family: Str {
  mia       | "Mia"           | "Jones"      | 3        | "F1"
  leo       | "Leo"           | "Jones"      | 3        | "F1"
  ada       | "Ada"           | "Patel"      | 2        | "F2"
  sam       | "Sam"           | "Okafor"     | 6        | "F2"
  ivy       | "Ivy"           | "Chen"       | 4        | ""
}

type Permission = yes | no | withdrawn
type Message = blank | plain | with_surname
type Seconds = Int where 0 <= it <= 20
type DaysAhead = Int where 1 <= it <= 3

type Step =
  | send(Child, is_repeat: Bool, Permission, Message)
  | set_break(DaysAhead, Seconds)
  | next_day(uses_first_printing: Bool, skipped: [Bool; 4])
  | hand_in_logs

type Channel {
  desk: Desk,
  day: Int = 1,
  permitted: Set<(Child, Bool)> = Set(),
  withdrawn: Set<Child> = Set(),
  lengths: Map<Int, Int> = Map(),
  printings: Map<Int, List<Text>> = Map(),
  log: Text = "break,aired\n",
  heard: List<Child> = [],
}

data Printed { number: Text, words: Text }

fn greetings_on(page: Str) -> List<Printed> {
  page.split_text("\n#").list()[1..].map(block => {
    Printed { number: block.cut(' ').0, words: block.cut('\n').1 else "" }
  })
}

fn Printed.children(self) -> List<Child> {
  opening = @words.cut('!').0
  expect Child.all.all(child => opening.count(child.first_name) <= 1)
  Child.all.filter(child => opening.contains(child.first_name))
}

// Every word on these cards is short, so each takes two fifths of a second.
fn Printed.seconds(self) -> Int { (@words.words().count() * 2 + 4) / 5 + 1 }

fn Channel.now(self) -> Start { at(@day, "12:00") }

fn Channel.take_step(edit self, step: Step) {
  match step {
    :send(child, is_repeat, permission, message) => @send(child, is_repeat, permission, message)
    :set_break(ahead, seconds) => {
      @lengths[@day + ahead] = seconds
      text = "break,seconds\n{at(@day + ahead)},{seconds}"
      _ = playout.take_breaks(edit @desk.schedule, text, @now())
    }
    :next_day(uses_first_printing, skipped) => if @day < 25 {
      @day += 1
      @broadcast(uses_first_printing, skipped)
    }
    :hand_in_logs => {
      _ = playout.take_log(edit @desk.schedule, @log, @now())
      for child in Child.all {
        expect @desk.schedule.has_aired(birthday_of(child)) == @heard.has(child)
      }
    }
  }

  planner.fill_breaks(edit @desk, @now())
  @print_pages()
}

fn Channel.send(
  edit self,
  child: Child,
  is_repeat: Bool,
  permission: Permission,
  message: Message,
) {
  number = 2 * Int(child) + if is_repeat { 1 } else { 0 }
  words = match message {
    :blank => ""
    :plain => "Lots of love from Mum"
    :with_surname => "from the {child.surname.lower_ascii()} family"
  }

  text = """
    card,first_name,surname,born,family,permission,message
    {number},{child.first_name},{child.surname},2022-01-0{child.day},{child.family},{permission.name},{words}
    """
  _ = card_file.take_in(edit @desk.inbox, text, @now().date)
  match permission {
    :yes => _ = @permitted.add((child, is_repeat))
    :no => _ = @permitted.swap_remove((child, is_repeat))
    :withdrawn => _ = @withdrawn.add(child)
  }
}

// The announcer may have an out-of-date page, and may skip any greeting on it.
fn Channel.broadcast(edit self, uses_first_printing: Bool, skipped: [Bool]) {
  pages = @printings.get(@day) else return
  var aired = List<Text>()
  for position, greeting in greetings_on(
    pages[if uses_first_printing { 0 } else { pages.size - 1 }]
  ) {
    if skipped[position] { continue }
    aired.push(greeting.number)
    for child in greeting.children() {
      expect not @heard.has(child)
      @heard.push(child)
    }
  }

  @log.add("{at(@day)},{if aired.is_empty() { "none" } else { aired.join(" ") }}\n")
}

fn Channel.may_greet(self, child: Child) -> Bool {
  not @withdrawn.has(child) and (@permitted.has((child, false)) or @permitted.has((child, true)))
}

fn Channel.print_pages(edit self) {
  var on_a_page = List<Child>()
  for day, length in copy @lengths {
    if day <= @day { continue }
    page = script.page(@desk, at(day))
    greetings = greetings_on(page)
    room = length - greetings.sum(greeting => greeting.seconds())
    expect room >= 0
    expect page.count("OPTIONAL") == min(greetings.size, 1)
    expect not Child.all.any(child => page.lower_ascii().contains(child.surname.lower_ascii()))
    for child in greetings.flat_map(greeting => greeting.children()) {
      expect @may_greet(child) and (day - child.day).abs() <= 3
      expect not @heard.has(child) and not on_a_page.has(child)
      on_a_page.push(child)
    }

    // Nine seconds are enough for any two siblings, so nobody should be left waiting for them.
    for child in Child.all {
      if room >= 9 and @may_greet(child) and (day - child.day).abs() <= 3 {
        expect not @desk.schedule.is_free(birthday_of(child))
      }
    }

    if not greetings.is_empty() or @printings.has(day) {
      @printings.get_or_insert(day, []).push(page)
    }
  }
}

fn birthday_of(child: Child) -> Birthday {
  form = Form { first_name: child.first_name, surname: child.surname, born: "2022-01-0{child.day}" }
  form.birthday(at(1).date)
}

test "the rules hold whatever is sent, cut, dropped or logged late" (steps: List<Step>) {
  var channel = Channel { desk: Desk.new() }

  // A busy start lets even a few steps meet a full script.
  for child in Child.all { channel.send(child, false, :yes, :blank) }
  for ahead in 1..=3 { channel.take_step(:set_break(ahead, 12)) }
  for step in steps { channel.take_step(step) }

  settled = channel.desk
  planner.fill_breaks(edit channel.desk, channel.now())
  expect channel.desk.schedule.stages == settled.schedule.stages
}
