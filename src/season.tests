// Plays out generated weeks at the channel, year after year, and judges the rules by the printed
// pages.
import json
import time { Date }
import zone
import ./cards { Birthday, Form }
import ./desk { Desk }
import ./planner
import ./playout
import ./runs { take_lines }
import ./samples { date }
import ./script
import ./start { Start }

// A child was born this many days after the calendar's first day.
table Child | first_name: Str | surname: Str | day: Int | family: Str {
  mia       | "Mia"           | "Jones"      | 2        | "F1"
  leo       | "Leo"           | "Jones"      | 2        | "F1"
  ada       | "Ada"           | "Patel"      | 1        | "F2"
  sam       | "Sam"           | "Okafor"     | 5        | "F2"
  ivy       | "Ivy"           | "Chen"       | 3        | ""
  max       | "Max"           | "Kim"        | 2        | ""
}

// Ivy was born on 1 January in one of these, and on 29 February in the other.
table Calendar | first_day: Str {
  new_year     | "2023-12-29"
  leap_day     | "2024-02-26"
}

type Permission = yes | no | withdrawn
type Message = blank | plain | with_surname(Child)
type Town = blank | short | long | postcode | own_surname | siblings_surname
type Seconds = Int where 0 <= it <= 20
type BreaksAhead = Int where 1 <= it <= 7  // There are two breaks a day.

type Step =
  | send(Child, is_repeat: Bool, Permission, Message, Town)
  | change_town(Child, Town)
  | set_break(BreaksAhead, Seconds)
  | next_break(Announcer)
  | next_day(Announcer)
  | hand_in_logs
  | issue_until(BreaksAhead)

// The announcer may have an out-of-date page, and may skip any greeting on it.
data Announcer { uses_first_printing: Bool, skipped: [Bool; 4] }

// One of a child's birthdays, by the year of the test that it falls in.
type Occasion = (Child, Int)

type Channel {
  desk: Desk,
  calendar: Calendar,
  has_drafts: Bool = false,  // If not, the desk is never told what to issue.
  year: Int = 0,
  last_break: Int = 0,  // Breaks count from the morning of the calendar's first day, each year.
  permitted: Set<(Occasion, Bool)> = Set(),
  withdrawn: Set<Occasion> = Set(),
  last_lines: Map<Child, Text> = Map(),  // These stop short of the town.
  lengths: Map<Int, Int> = Map(),
  issue_until: Int = Int.max_value(),
  issued: Set<Int> = Set(),
  printings: Map<Int, List<Text>> = Map(),
  log: Text = "break,aired\n",
  heard: Set<Occasion> = Set(),
  logged: Set<Occasion> = Set(),  // Those heard that the desk has been told of.
}

const last_break_of_year = 40

data Printed { number: Text, words: Text }

fn greetings_on(page: Str) -> List<Printed> {
  page.split_text("\n#").list()[1..].map(block => {
    Printed { number: block.cut(' ').0, words: block.cut('\n').1 else "" }
  })
}

fn Printed.children(self) -> List<Child> {
  opening = @words.cut('!').0
  expect Child.all.all(child => opening.count(child.first_name) <= 1)
  Child.all.filter(child => opening.contains(child.first_name))
}

// Each word takes two fifths of a second, apart from the two long ones that can come up here.
fn Printed.seconds(self) -> Int {
  words = @words.words().count() + @words.count("yesterday") + @words.count("Wednesday")
  (words * 2 + 4) / 5 + 1
}

// Returns the anniversary of a day that's counted from the calendar's first.
fn Channel.anniversary(self, day: Int, year: Int) -> Date {
  born = @born(day)
  month = "{born.year + 3 + year}-{born.month.zero_pad(2)}"
  Date.parse("{month}-{born.day.zero_pad(2)}") else date("{month}-28")
}

fn Channel.born(self, day: Int) -> Date { later(date(@calendar.first_day), day) }

fn later(day: Date, days: Int) -> Date { day.plus_days(days) else panic("it's this decade") }

fn Channel.start_of(self, number: Int) -> Start {
  day = later(@anniversary(0, @year), number / 2)
  Start.read("{day} {if number % 2 == 0 { "08:00" } else { "16:00" }}") else panic("it's valid")
}

fn Channel.now(self) -> Start { @start_of(@last_break) }

fn Channel.days_late(self, child: Child, start: Start) -> Int {
  time.days_between(@anniversary(child.day, @year), start.date)
}

fn Channel.birthday_of(self, child: Child, year: Int) -> Birthday {
  form = Form { first_name: child.first_name, surname: child.surname, born: "{@born(child.day)}" }
  form.birthday(@anniversary(child.day, year))
}

fn Channel.unplaced(self) -> List<Child> {
  Child.all.filter(child => @desk.schedule.is_free(@birthday_of(child, @year)))
}

fn Channel.take_step(edit self, step: Step) {
  match step {
    :send(child, is_repeat, permission, message, town) => {
      @send(child, is_repeat, permission, message, town)
    }
    :change_town(child, town) => @change_town(child, town)
    :set_break(ahead, seconds) => {
      @lengths[@last_break + ahead] = seconds
      text = "break,seconds\n{@start_of(@last_break + ahead)},{seconds}"
      _ = playout.take_breaks(edit @desk.schedule, text, @now())
    }
    :next_break(announcer) => @broadcast(announcer)
    :next_day(announcer) => for _ in 0..2 { @broadcast(announcer) }
    :hand_in_logs => {
      _ = playout.take_log(edit @desk.schedule, @log, @now())
      @logged = @heard
      for year in 0..=@year {
        for child in Child.all {
          expect @desk.schedule.has_aired(@birthday_of(child, year)) == @heard.has((child, year))
        }
      }
    }
    :issue_until(ahead) => if @has_drafts {
      @issue_until = @last_break + ahead
      @desk.schedule.set_issue_until(@start_of(@issue_until))
    }
  }

  unplaced = @unplaced()
  before = @desk
  planner.fill_breaks(edit @desk, @now())
  for number, _ in @lengths {
    if @last_break < number <= @issue_until { _ = @issued.add(number) }
    expect @desk.schedule.breaks[@start_of(number)].is_issued() == @issued.has(number)
  }

  if @has_drafts { @check_drafts(before) }
  @print_pages(unplaced)
}

fn Channel.planned_from(self, take desk: Desk) -> Desk {
  planner.fill_breaks(edit desk, @now())
  desk
}

// `before` is the desk that this run started planning from.
fn Channel.check_drafts(self, before: Desk) {
  expect @planned_from(Desk { ..before, drafted: Map() }) == @desk

  // Everyone's place is the one that they'd have had if every break were issued.
  var issues_all = before
  issues_all.schedule.set_issue_until(@start_of(2 * last_break_of_year))
  issues_all = @planned_from(issues_all)
  for child in Child.all {
    birthday = @birthday_of(child, @year)
    slot = @desk.schedule.slot_of(birthday)
    expect slot is none or not @desk.drafted.has(birthday)
    expect (slot?.start else @desk.drafted.get(birthday))
      == issues_all.schedule.slot_of(birthday)?.start
  }

  @check_nobody_is_cut(@desk, @planned_from(@desk))
}

fn Channel.check_nobody_is_cut(self, before: Desk, after: Desk) {
  for number in @issued {
    greeted = children_on(script.page(after, @start_of(number)))
    expect children_on(script.page(before, @start_of(number))).all(child => greeted.has(child))
  }
}

fn children_on(page: Str) -> List<Child> {
  greetings_on(page).flat_map(greeting => greeting.children())
}

fn Channel.send(
  edit self,
  child: Child,
  is_repeat: Bool,
  permission: Permission,
  message: Message,
  town: Town,
) {
  number = 100 * @year + 2 * Int(child) + if is_repeat { 1 } else { 0 }
  words = match message {
    :blank => ""
    :plain => "Lots of love from Mum"
    :with_surname(named) => "from the {named.surname.lower_ascii()} family"
  }

  details = "{child.first_name},{child.surname},{@born(child.day)},{child.family}"
  @last_lines[child] = "{number},{details},{permission.name},{words},"
  @send_last_line(child, town)
  match permission {
    :yes => _ = @permitted.add(((child, @year), is_repeat))
    :no => _ = @permitted.swap_remove(((child, @year), is_repeat))
    :withdrawn => _ = @withdrawn.add((child, @year))
  }
}

fn Channel.send_last_line(edit self, child: Child, town: Town) {
  _ = take_lines(edit @desk.inbox, "{@last_lines[child]},{town_of(child, town)}", @now().date)
}

fn town_of(child: Child, town: Town) -> Text {
  match town {
    :blank => ""
    :short => "York"
    :long => "Ashby de la Zouch"
    :postcode => "LS1 4AP"
    :own_surname => "Port {child.surname}"
    :siblings_surname => {
      sibling = Child.all.first_where(other => other != child and other.family == child.family)
      if child.family != "" and sibling is some(other) { "Port {other.surname}" } else { "" }
    }
  }
}

fn Channel.change_town(edit self, child: Child, town: Town) {
  before = @desk
  @send_last_line(child, town)
  @check_nobody_is_cut(before, @planned_from(@desk))
}

// Moves on to the next break, and reads its page if it has one.
fn Channel.broadcast(edit self, announcer: Announcer) {
  if @last_break == last_break_of_year { return }
  @last_break += 1
  pages = @printings.get(@last_break) else return
  page = pages[if announcer.uses_first_printing { 0 } else { pages.size - 1 }]
  var aired = List<Text>()
  for position, greeting in greetings_on(page) {
    if announcer.skipped[position] { continue }
    aired.push(greeting.number)
    for child in greeting.children() {
      expect not @heard.has((child, @year))
      _ = @heard.add((child, @year))
    }
  }

  @log.add("{@now()},{if aired.is_empty() { "none" } else { aired.join(" ") }}\n")
}

fn Channel.has_usable_card(self, occasion: Occasion) -> Bool {
  not @withdrawn.has(occasion)
    and (@permitted.has((occasion, false)) or @permitted.has((occasion, true)))
}

fn Channel.may_greet(self, child: Child, start: Start) -> Bool {
  @has_usable_card((child, @year)) and @days_late(child, start).abs() <= 3
}

// A day before the birthday is only tried once a break is listed for the birthday or later.
fn Channel.is_tried(self, child: Child, start: Start) -> Bool {
  @may_greet(child, start)
    and (@days_late(child, start) >= 0
      or @lengths.any((number, _) => @days_late(child, @start_of(number)) >= 0))
}

fn Channel.missed_out(self, child: Child) -> Bool {
  last_year = (child, @year - 1)
  @has_usable_card(last_year) and not @logged.has(last_year)
}

// `added` has the greetings that this run gave a place in the break, in the page's order.
fn Channel.check_first_choice(self, start: Start, added: [Printed], room: Int, waiting: [Child]) {
  favored = added.map(greeting => greeting.children().any(child => @missed_out(child)))
  expect favored.reversed().is_sorted()

  // Nobody who missed out is left waiting for time that went to others.
  for_others = added.filter(greeting => not greeting.children().any(child => @missed_out(child)))
  spare = room + for_others.sum(greeting => greeting.seconds())
  for child in waiting {
    if @missed_out(child) and @is_tried(child, start) {
      expect spare < @seconds_alone(child, start)
    }
  }
}

// Only "will be 5 on Wednesday" takes a greeting for one child past ten words.
fn Channel.seconds_alone(self, child: Child, start: Start) -> Int {
  weekday = zone.format("%A", @anniversary(child.day, @year).start_of_day())
  if @days_late(child, start) < -1 and weekday == "Wednesday" { 6 } else { 5 }
}

fn Channel.print_pages(edit self, unplaced_before: [Child]) {
  waiting = @unplaced().filter(child => not @desk.drafted.has(@birthday_of(child, @year)))
  var on_a_page = List<Child>()
  for number, length in copy @lengths {
    if number <= @last_break or not @issued.has(number) { continue }
    start = @start_of(number)
    page = script.page(@desk, start)
    greetings = greetings_on(page)
    room = length - greetings.sum(greeting => greeting.seconds())
    expect room >= 0
    expect page.count("OPTIONAL") == min(greetings.size, 1)
    expect not Child.all.any(child => page.lower_ascii().contains(child.surname.lower_ascii()))
    for child in greetings.flat_map(greeting => greeting.children()) {
      expect @may_greet(child, start)
      expect not @heard.has((child, @year)) and not on_a_page.has(child)
      on_a_page.push(child)
    }

    // Nine seconds are enough for any two siblings, so nobody should be left waiting for them.
    expect room < 9 or not waiting.any(child => @is_tried(child, start))

    added = greetings.filter(greeting => unplaced_before.has(greeting.children()[0]))
    @check_first_choice(start, added, room, waiting)
    expect added.all(greeting => greeting.children().any(child => @is_tried(child, start)))

    if not greetings.is_empty() or @printings.has(number) {
      @printings.get_or_insert(number, []).push(page)
    }
  }
}

// Each year starts from the saved desk. Last year's logs may still be to come.
fn Channel.play_year(edit self, year: Int, steps: [Step]) {
  @desk = json.decode_saved<Desk>(json.encode(@desk))
  @year = year
  @last_break = 0
  @lengths.clear()
  @issued.clear()
  @printings.clear()

  // A busy start lets even a few steps meet a full script.
  for child in Child.all { @send(child, false, :yes, :blank, :blank) }
  if @has_drafts { @take_step(:issue_until(1)) }
  for ahead in [1, 2, 3, 4] {
    @take_step(:set_break(ahead, if ahead == 3 { 6 } else { 12 }))
  }

  for step in steps { @take_step(step) }

  // Drafts needn't settle in one run, since a sibling's issued place can change the next plan.
  if @has_drafts { return }
  settled = @desk
  planner.fill_breaks(edit @desk, @now())
  expect @desk.schedule.stages == settled.schedule.stages
}

test "the rules hold whatever is sent, cut, dropped or logged late" (
  calendar: Calendar,
  years: [List<Step>; 3],
) {
  var channel = Channel { desk: Desk.new(), calendar }
  for year, steps in years { channel.play_year(year, steps) }
}

test "the rules hold whatever is drafted, and whenever it's issued" (
  calendar: Calendar,
  years: [List<Step>; 3],
) {
  var channel = Channel { desk: Desk.new(), calendar, has_drafts: true }
  for year, steps in years { channel.play_year(year, steps) }
}
