// The event loop. It runs a driver for each pump, and carries the skid's commands to them. Its
// parts hold each driver's life, the judging of hung drivers, and the operator's typed requests.
part supervisor/drivers, supervisor/hangs, supervisor/requests

import children
import exec
import streams
import tasks
import ./console
import ./journal { KillReason }
import ./plan { Plan, is_sound }
import ./protocol
import ./pump { Pump }
import ./replies { Replies }
import ./skid { Skid }
import ./stopwatch { Stopwatch }
import ./watchdog { Watchdog }

// Reading the pipes takes a moment, so a shorter wait could leave heartbeats unread.
const shortest_wait = 5ms

// What the loop keeps for each pump.
type Link {
  lines: streams.LineReader,
  dog: Watchdog,
  // When to start a driver. It's none while there's a process, even one that's being killed, and
  // once a parked pump has been released.
  launch_at: MonotonicTime?,
  has_had_driver: Bool = false,
  // When the next stroke may be commanded. It belongs to the pump, and so outlasts its drivers.
  stroke_at: MonotonicTime,
}

type Supervisor {
  devices: Path,
  heartbeat: Duration,
  skid: Skid,
  links: List<Link>,
  drivers: children.Children<Size>,
  // A hold-up of this loop counts as one heartbeat, and no driver is judged until it's caught up.
  watch: Stopwatch,
  // Only `catch_up` uses this.
  idle_waits: Int = 0,
  // The operator's input. It's none once that has ended, or the skid is halted.
  typed: console.LineBuffer?,
}
  // Nothing brings a pump's next stroke forward.
  claim every method {
    @links.size == old @links.size
      and every index, was in old @links { @links[index].stroke_at >= was.stroke_at }
  }

  // The skid is the plan's for the whole run, and no stroke is forgotten.
  claim every method {
    @skid.incompatible == (old @skid).incompatible
      and @skid.pumps.size == (old @skid).pumps.size
      and every index, was in (old @skid).pumps {
        identical(@skid.pumps[index].plan, was.plan) and @skid.pumps[index].strokes >= was.strokes
      }
  }

  // A parked pump stays parked, and one that's been released is never taken for feeding again.
  claim every method {
    @skid.pumps.size == (old @skid).pumps.size and every index, was in (old @skid).pumps {
      (if was.is_parked { @skid.pumps[index].is_parked })
        and if was.is_released() { @skid.pumps[index].is_released() }
    }
  }

// How long a shutdown waits for the pumps to be confirmed stopped. It's enough to replace a hung
// driver twice.
pub fn shutdown_time(plan: Plan) -> Duration {
  watchdog.patience(plan.heartbeat_ms) * 3 + restart_delay * 2
}

// Doses until the operator's input has ended and there's no work left, or the operator quits, or
// the task is canceled. It then stops the pumps, and returns the skid as it ended. Each pump's
// device is a folder in `devices`.
pub fn run(plan: Plan, devices: Path) -> Skid {
  proved require is_sound(plan)
  claim result.incompatible == plan.table() and result.pumps.size == plan.pumps.size
  claim every index, pump in result.pumps { identical(pump.plan, plan.pumps[index]) }

  // Any other line could be lost with no warning.
  claim never uses Log except [journal.log]

  now = Clock.monotonic()
  var supervisor = Supervisor {
    devices,
    heartbeat: plan.heartbeat_ms,
    skid: Skid.new(plan),
    links: plan.pumps.map(_ => Link {
      lines: new_reader(),
      dog: Watchdog.new(plan.heartbeat_ms, 0s),
      launch_at: now,
      stroke_at: now,
    }),
    drivers: children.Children<Size>.new(protocol.max_line_bytes),
    watch: Stopwatch.new(plan.heartbeat_ms, now),
    typed: console.LineBuffer.new(),
  }

  supervisor.dose()
  tasks.uncanceled(forever, () => supervisor.stop_pumps(shutdown_time(plan)))
  supervisor.end_drivers()
  Replies.end()
  take supervisor.skid
}

fn Supervisor.dose(edit self) {
  while not tasks.is_canceled() and not @skid.is_halted {
    if @typed is none and not @skid.has_work_left() and @skid.is_all_stopped() { return }
    @run_round()
  }
}

fn Supervisor.stop_pumps(edit self, time_allowed: Duration) {
  @halt()
  deadline = @watch.elapsed + time_allowed
  while @watch.elapsed < deadline and not @skid.is_all_stopped() { @run_round(deadline) }
}

fn Supervisor.halt(edit self) {
  @skid.halt()
  @typed = none
}

// The deadline is a reading of the stopwatch, past which the round won't wait.
fn Supervisor.run_round(edit self, deadline: Duration = forever) {
  began_at = @watch.ticked_at
  @act()
  time_to_act = @watch.ticked_at - began_at
  had_news = @wait(deadline - @watch.elapsed)
  @catch_up(time_to_act, had_news)
}

// Does all that's due. Hung drivers come first, since their pumps bear on the commands.
fn Supervisor.act(edit self) {
  claim before Supervisor.send_next_command {
    every index, link in old @links {
      if link.dog.fault((old @watch).elapsed) is not none { Supervisor.kill(_, index) called }
    }
  }

  claim before Supervisor.kill(_, index) {
    index < (old @links).size and (old @links)[index].dog.fault((old @watch).elapsed) is not none
  }

  // Every driver that's sent a command is timed from the end of this round.
  claim every Supervisor.send_next_command(_, index) returned is_sent {
    if is_sent {
      index < @links.size and @links[index].dog.asked_at == @watch.elapsed
    }
  }

  // The harm: the time that it took to log the commands counts against their drivers.
  claim after Supervisor.send_next_command returned _ {
    any Clock.monotonic returned now { @watch.ticked_at == now }
  }

  @kill_hung_drivers()
  @launch_due_drivers()
  asked = @send_commands()

  // Commands are only written by the next wait, so a driver's time to answer starts after all this.
  @watch.tick(Clock.monotonic())
  @await_answers(asked)
}

// Waits for news or for something to fall due, and takes in the news. Returns whether any came
// from the drivers.
fn Supervisor.wait(edit self, longest: Duration) -> Bool {
  // However long it's held up, no more than one step counts against the drivers.
  claim @watch.elapsed <= (old @watch).elapsed + (old @watch).longest_step

  // The harm: a request is made of bytes that the operator didn't send.
  claim before Supervisor.read_requests(_, chunk) {
    read_input returned :ok(chunk) and Supervisor.read_requests never called
  }

  has_input = @typed is not none
  (_, input) = tasks.limit_waits(max(min(@time_until_due(), longest), shortest_wait), () => {
    tasks.race(() => @drivers.wait(), () => read_input(has_input))
  })

  @watch.tick(Clock.monotonic())
  had_news = not @take_news().is_empty()
  match take input {
    :ok(chunk) => @read_requests(chunk)
    :closed => @end_input()
    :failed(_) | :malformed => {
      journal.console_lost()
      @end_input()
    }
    :timed_out | :canceled => {}
  }

  had_news
}

fn Supervisor.time_until_due(self) -> Duration {
  now = Clock.monotonic()
  var soonest = @watch.longest_step
  for index, link in @links {
    if link.launch_at is some(due) { soonest = min(soonest, due - now) }
    pump = @skid.pumps[index]
    if pump.has_driver() { soonest = min(soonest, link.dog.deadline() - @watch.elapsed) }
    if pump.phase is :feeding { soonest = min(soonest, link.stroke_at - now) }
  }

  soonest
}
