// Judges which drivers are hung, without blaming one for a hold-up of the loop's own.
part of supervisor

// A round that takes this long may leave the loop behind with what the drivers have sent.
const slow_round = 1ms

// On a busy machine, one wait can run out before it has looked at the pipes.
const idle_waits_to_catch_up = 2

// Starts the time that these pumps' drivers have to acknowledge their commands.
fn Supervisor.await_answers(edit self, asked: [Size]) {
  claim identical(@watch, old @watch)
  claim every index in asked {
    index < @links.size and @links[index].dog.asked_at == @watch.elapsed
  }

  for index in asked { @links[index].dog.note_command(@watch.elapsed) }
}

fn Supervisor.kill_hung_drivers(edit self) {
  for index in 0..@links.size {
    if @links[index].dog.fault(@watch.elapsed) is some(fault) { @kill(index, reason_for(fault)) }
  }
}

fn reason_for(fault: watchdog.Fault) -> KillReason {
  match fault {
    :silent => :missed_heartbeats
    :unresponsive => :missed_ack
  }
}

// Ends a round by reading on for as long as a driver looks hung and the loop may be behind.
//
// A wait reads only a few dozen sources, so after a slow round, a driver that looks hung may just
// be waiting its turn. `idle_waits` counts the waits that have brought nothing new since the loop
// may have fallen behind. Once there are enough, every source has had its turn.
//
// That relies on the runtime reading pipes in the order that they became ready, which was only
// measured, and is promised nowhere. slow/slow_log_run.sh checks it, so run that after any change
// of toolchain.
fn Supervisor.catch_up(edit self, time_to_act: Duration, had_news: Bool) {
  // The harm: the time that it takes to log the others' news counts against those still unread.
  claim identical(@watch, old @watch)

  if time_to_act >= slow_round { @idle_waits = 0 }
  if not had_news { @idle_waits += 1 }

  var heard = Set<Source>()
  while @idle_waits < idle_waits_to_catch_up and @has_overdue_driver() {
    tasks.uncanceled(shortest_wait, () => @drivers.wait())
    heard_before = heard.size
    heard.extend(@take_news())
    @idle_waits = if heard.size == heard_before { @idle_waits + 1 } else { 0 }
  }
}

fn Supervisor.has_overdue_driver(self) -> Bool {
  for index, link in @links {
    if @skid.pumps[index].has_driver() and link.dog.fault(@watch.elapsed) is not none {
      return true
    }
  }

  false
}
