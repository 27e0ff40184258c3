// Judges which drivers are hung, without blaming one for a hold-up of the loop's own.
part of supervisor

// A round that takes this long may leave the loop behind with what the drivers have sent.
const slow_round = 1ms

fn reason_for(fault: watchdog.Fault) -> KillReason {
  match fault {
    :silent => :missed_heartbeats
    :unresponsive => :missed_ack
  }
}

// A wait reads only a few dozen sources, so a driver that looks hung may just be waiting its turn.
// They're read in the order that they became ready, so once a wait brings no new one, each has had
// its turn. It takes two such waits, since on a busy machine one can run out before it looks.
fn Supervisor.catch_up(edit self) {
  // The harm: the time that it takes to log the others' news counts against those still unread.
  claim identical(@watch, old @watch)

  var heard = Set<Source>()
  while @idle_waits < 2 and @has_overdue_driver() {
    tasks.uncanceled(shortest_wait, () => @drivers.wait())
    heard_before = heard.size
    heard.extend(@take_news())
    @idle_waits = if heard.size == heard_before { @idle_waits + 1 } else { 0 }
  }
}

fn Supervisor.has_overdue_driver(self) -> Bool {
  for index, link in @links {
    if @skid.pumps[index].has_driver() and link.dog.fault(@watch.elapsed) is not none {
      return true
    }
  }

  false
}
