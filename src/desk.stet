// All that the program remembers between runs.
import ./inbox { Inbox }
import ./schedule { Schedule }

pub data Desk { inbox: Inbox, schedule: Schedule }

pub fn Desk.new() -> Desk { Desk { inbox: Inbox.new(), schedule: Schedule.new() } }
