// The event loop. It runs a driver for each pump, and carries the skid's commands to them.
import children
import exec
import streams
import tasks
import ./console
import ./journal { KillReason }
import ./output { Replies }
import ./plan { Plan, is_sound }
import ./protocol
import ./pump { Pump }
import ./skid { Skid }
import ./stopwatch { Stopwatch }
import ./watchdog { Watchdog }

// A driver that keeps failing mustn't be restarted in a tight loop.
const restart_delay = 500ms

// Reading the pipes takes a moment, so a shorter wait could leave heartbeats unread.
const shortest_wait = 5ms

// A round that takes this long may leave the loop behind with what the drivers have sent.
const slow_round = 1ms

// What the loop keeps for each pump.
type Link {
  lines: streams.LineReader,
  dog: Watchdog,
  // When to start a driver. It's none while there's a process, even one that's being killed, and
  // once a parked pump has been released.
  launch_at: MonotonicTime?,
  has_had_driver: Bool = false,
  // When the next stroke may be commanded. It belongs to the pump, and so outlasts its drivers.
  stroke_at: MonotonicTime,
}

type Supervisor {
  devices: Path,
  heartbeat: Duration,
  skid: Skid,
  links: List<Link>,
  drivers: children.Children<Size>,
  // A hold-up of this loop counts as one heartbeat, and no driver is judged until it's caught up.
  watch: Stopwatch,
  // How many waits have brought nothing new since the loop may have fallen behind.
  idle_waits: Int = 0,
  // The operator's input. It's none once that has ended, or the skid is halted.
  typed: console.LineBuffer?,
}
  // Nothing brings a pump's next stroke forward.
  claim every method {
    @links.size == old @links.size
      and every index, was in old @links { @links[index].stroke_at >= was.stroke_at }
  }

  // The skid is the plan's for the whole run, and no stroke is forgotten.
  claim every method {
    @skid.incompatible == (old @skid).incompatible
      and @skid.pumps.size == (old @skid).pumps.size
      and every index, was in (old @skid).pumps {
        identical(@skid.pumps[index].plan, was.plan) and @skid.pumps[index].strokes >= was.strokes
      }
  }

  // A parked pump stays parked, and one that's been released is never taken for feeding again.
  claim every method {
    @skid.pumps.size == (old @skid).pumps.size and every index, was in (old @skid).pumps {
      (if was.is_parked { @skid.pumps[index].is_parked })
        and if was.is_released() { @skid.pumps[index].is_released() }
    }
  }

// Whether a log entry about this pump has the name of the one at that position.
spec fn is_at(pump: Pump, skid: Skid, index: Int) -> Bool {
  pump.plan.name == skid.pumps[index].plan.name
}

// How long a shutdown waits for the pumps to be confirmed stopped. It's enough to replace a hung
// driver twice.
pub fn shutdown_time(plan: Plan) -> Duration {
  watchdog.patience(plan.heartbeat_ms) * 3 + restart_delay * 2
}

// Doses until the operator's input has ended and there's no work left, or the operator quits, or
// the task is canceled. It then stops the pumps, and returns the skid as it ended. Each pump's
// device is a folder in `devices`.
pub fn run(plan: Plan, devices: Path) -> Skid {
  proved require is_sound(plan)
  claim result.incompatible == plan.table() and result.pumps.size == plan.pumps.size
  claim every index, pump in result.pumps { identical(pump.plan, plan.pumps[index]) }

  // Any other line could be lost with no warning.
  claim never uses Log except [journal.log]

  now = Clock.monotonic()
  var supervisor = Supervisor {
    devices,
    heartbeat: plan.heartbeat_ms,
    skid: Skid.new(plan),
    links: plan.pumps.map(_ => Link {
      lines: new_reader(),
      dog: Watchdog.new(plan.heartbeat_ms, 0s),
      launch_at: now,
      stroke_at: now,
    }),
    drivers: children.Children<Size>.new(protocol.max_line_bytes),
    watch: Stopwatch.new(plan.heartbeat_ms, now),
    typed: console.LineBuffer.new(),
  }

  supervisor.dose()
  tasks.uncanceled(forever, () => supervisor.stop_pumps(shutdown_time(plan)))
  supervisor.end_drivers()
  Replies.end()
  take supervisor.skid
}

fn new_reader() -> streams.LineReader { streams.LineReader.new_fail_fast(protocol.max_line_bytes) }

fn Supervisor.dose(edit self) {
  while not tasks.is_canceled() and not @skid.is_halted {
    if @typed is none and not @skid.has_work_left() and @skid.is_all_stopped() { return }
    @act()
    @wait()
  }
}

fn Supervisor.stop_pumps(edit self, time_allowed: Duration) {
  @halt()
  deadline = @watch.elapsed + time_allowed
  while @watch.elapsed < deadline and not @skid.is_all_stopped() {
    @act()
    @wait(deadline - @watch.elapsed)
  }
}

fn Supervisor.halt(edit self) {
  @skid.halt()
  @typed = none
}

// Does all that's due. Hung drivers come first, since their pumps bear on the commands.
fn Supervisor.act(edit self) {
  claim before Supervisor.send_next_command {
    every index, link in old @links {
      if link.dog.fault((old @watch).elapsed) is not none { Supervisor.kill(_, index) called }
    }
  }

  claim before Supervisor.kill(_, index) {
    index < (old @links).size and (old @links)[index].dog.fault((old @watch).elapsed) is not none
  }

  // Every driver that's sent a command is timed from the end of this round.
  claim every Supervisor.send_next_command(_, index) returned is_sent {
    if is_sent {
      index < @links.size and @links[index].dog.asked_at == @watch.elapsed
    }
  }

  // The harm: the time that it took to log the commands counts against their drivers.
  claim after Supervisor.send_next_command returned _ {
    any Clock.monotonic returned now { @watch.ticked_at == now }
  }

  for index in 0..@links.size {
    if @links[index].dog.fault(@watch.elapsed) is some(fault) { @kill(index, reason_for(fault)) }
  }

  for index in 0..@links.size {
    if @links[index].launch_at is some(due) and due <= Clock.monotonic() { @launch(index) }
  }

  var asked = List<Size>()
  for index in 0..@links.size {
    invariant every Supervisor.send_next_command(_, sent_to) returned is_sent {
      if is_sent { asked.has(sent_to) }
    }

    if @send_next_command(index) { asked.push(index) }
  }

  // Commands are only written by the next wait, so a driver's time to answer starts after all this.
  ended_at = Clock.monotonic()
  if ended_at - @watch.ticked_at >= slow_round { @idle_waits = 0 }
  @watch.tick(ended_at)
  for at, index in asked {
    invariant every done in asked[..at] {
      done < @links.size and @links[done].dog.asked_at == @watch.elapsed
    }

    @links[index].dog.note_command(@watch.elapsed)
  }
}

fn reason_for(fault: watchdog.Fault) -> KillReason {
  match fault {
    :silent => :missed_heartbeats
    :unresponsive => :missed_ack
  }
}

// Waits for news or for something to fall due, and takes in the news.
fn Supervisor.wait(edit self, longest: Duration = forever) {
  // However long it's held up, no more than one step counts against the drivers.
  claim @watch.elapsed <= (old @watch).elapsed + (old @watch).longest_step

  // The harm: a request is made of bytes that the operator didn't send.
  claim before Supervisor.read_requests(_, chunk) {
    read_input returned :ok(chunk) and Supervisor.read_requests never called
  }

  has_input = @typed is not none
  (_, input) = tasks.limit_waits(max(min(@time_until_due(), longest), shortest_wait), () => {
    tasks.race(() => @drivers.wait(), () => read_input(has_input))
  })

  @watch.tick(Clock.monotonic())
  if @take_news().is_empty() { @idle_waits += 1 }
  match take input {
    :ok(chunk) => @read_requests(chunk)
    :closed => @end_input()
    :failed(_) | :malformed => {
      journal.console_lost()
      @end_input()
    }
    :timed_out | :canceled => {}
  }

  @catch_up()
}

// What the loop hears from.
type Source = output(pump: Size) | error(pump: Size) | exit(pump: Size)

// Takes in what the last wait read, and returns where that came from.
fn Supervisor.take_news(edit self) -> List<Source> {
  claim identical(@watch, old @watch)

  var sources = List<Source>()
  while @drivers.next() is some(event) {
    match take event {
      :output(index, chunk) => {
        sources.push(:output(index))
        @receive(index, chunk)
      }
      :error(index, text) => {
        sources.push(:error(index))
        journal.complaint(@skid.pumps[index], text)
      }
      :exited(index, result) => {
        sources.push(:exit(index))
        @note_exit(index, result.status)
      }
      :writable(_) => {}
    }
  }

  sources
}

// A wait reads only a few dozen sources, so a driver that looks hung may just be waiting its turn.
// They're read in the order that they became ready, so once a wait brings no new one, each has had
// its turn. It takes two such waits, since on a busy machine one can run out before it looks.
fn Supervisor.catch_up(edit self) {
  // The harm: the time that it takes to log the others' news counts against those still unread.
  claim identical(@watch, old @watch)

  var heard = Set<Source>()
  while @idle_waits < 2 and @has_overdue_driver() {
    tasks.uncanceled(shortest_wait, () => @drivers.wait())
    heard_before = heard.size
    heard.extend(@take_news())
    @idle_waits = if heard.size == heard_before { @idle_waits + 1 } else { 0 }
  }
}

fn Supervisor.has_overdue_driver(self) -> Bool {
  for index, link in @links {
    if @skid.pumps[index].has_driver() and link.dog.fault(@watch.elapsed) is not none {
      return true
    }
  }

  false
}

// An input that has ended would be ready in every round, so it's left alone from then on.
fn read_input(has_input: Bool) -> Stdin.read {
  claim if result is :ok(chunk) { Stdin.read returned :ok(chunk) }

  if has_input and output.wait_for_room() { return Stdin.read(4096) }
  _ = tasks.sleep(forever)
  :canceled
}

fn Supervisor.read_requests(edit self, chunk: [u8]) {
  claim before Supervisor.obey(_, line) {
    last console.LineBuffer.add returned some(ended) and ended == line
  }

  // The buffer gets these bytes in order, and no others.
  claim before console.LineBuffer.add(_, byte) {
    chunk.get(console.LineBuffer.add.calls.size) == byte
  }

  for byte in chunk {
    edit buffer = @typed else return
    ended = buffer.add(byte) catch mistake {
      refuse(mistake)
      continue
    }

    if ended is some(line) { @obey(line) }
  }
}

fn Supervisor.end_input(edit self) {
  if @typed.take() is some(buffer) and buffer.is_partway() { refuse(:no_newline) }
}

fn refuse(mistake: console.Mistake) { Replies.add("error: {mistake.message}") }

fn Supervisor.obey(edit self, line: [u8]) {
  proved require line.size <= 1024
  claim before Skid.set_target(_, index, target_ul) {
    console.parse returned some(:target(index, target_ul))
  }

  claim before Skid.request_flush(_, index) { console.parse returned some(:flush(index)) }
  claim before Skid.park(_, index) { console.parse returned some(:park(index)) }

  // The harm: the operator is told `ok`, and the pump is still in the run.
  claim every console.parse returned request {
    if request is some(:park(index)) { index < @skid.pumps.size and @skid.pumps[index].is_parked }
  }

  // The harm: parking changes a target or a dose.
  claim every console.parse returned request {
    if request is some(:park(_)) {
      every index, was in (old @skid).pumps {
        @skid.pumps[index].target_ul == was.target_ul and @skid.pumps[index].strokes == was.strokes
      }
    }
  }

  claim every index, was in (old @skid).pumps {
    if @skid.pumps[index].is_released() and not was.is_released() {
      Supervisor.end_driver_if_released(_, index) called
    }
  }

  request = console.parse(line, @skid) catch mistake { return refuse(mistake) }

  match request else return {
    :quit => @halt()
    :status => Replies.add(console.status(@skid))
    :flush(index) => {
      @skid.request_flush(index)
      Replies.add("ok")
    }
    :park(index) => {
      if not @skid.pumps[index].is_parked {
        @skid.park(index)
        @end_driver_if_released(index)
      }

      // The wait that read this line wrote out the commands that were queued, so none follows this.
      Replies.add("ok")
    }
    :target(index, microlitres) => {
      @skid.set_target(index, microlitres)
      journal.target(@skid.pumps[index])
      Replies.add("ok")
    }
  }
}

fn Supervisor.time_until_due(self) -> Duration {
  now = Clock.monotonic()
  var soonest = @watch.longest_step
  for index, link in @links {
    if link.launch_at is some(due) { soonest = min(soonest, due - now) }
    pump = @skid.pumps[index]
    if pump.has_driver() { soonest = min(soonest, link.dog.deadline() - @watch.elapsed) }
    if pump.phase is :feeding { soonest = min(soonest, link.stroke_at - now) }
  }

  soonest
}

fn Supervisor.launch(edit self, index: Size) {
  // Only a new process counts as a fresh driver.
  claim before Skid.attach_driver(_, attached) {
    attached == index and start_driver returned :started(_)
  }

  claim any journal.launch(pump, is_restart) returned _ {
    is_at(pump, @skid, index) and is_restart == (old @links)[index].has_had_driver
  }

  started = start_driver("{@devices}/{@skid.pumps[index].plan.name}", @heartbeat)
  pid = if started is :started(child) { Exec.pid(child) } else { 0 }
  journal.launch(@skid.pumps[index], @links[index].has_had_driver, pid)
  if started is :started(_) { @skid.attach_driver(index) }

  // A start that failed comes back as an exit.
  if not @drivers.add(index, started) { panic("a pump's last driver has exited by now") }
  edit link = @links[index]
  link.lines = new_reader()
  link.dog = Watchdog.new(@heartbeat, @watch.elapsed)
  link.launch_at = none
  link.has_had_driver = true
}

fn start_driver(device: Path, heartbeat: Duration) -> exec.StartResult {
  options = exec.Start {
    input: :pipe,
    output: :pipe,
    error: :pipe,
    input_permit: exec.any_input(),
    group: :new_group,          // The terminal's Ctrl-C is for the supervisor alone.
    parent_death_signal: :hup,  // The driver then switches its pump off.
  }

  interval = exec.any_argument("{heartbeat.ms()}ms")
  exec.start("/proc/self/exe driver --heartbeat {interval} -- {exec.any_argument(device)}", options)
}

// Returns false if there's no command for this pump now.
fn Supervisor.send_next_command(edit self, index: Size) -> Bool {
  // What's sent is what the skid chose, and it goes to that pump's driver, once.
  claim before children.Children<Size>.send(_, key, bytes) {
    last Skid.next_command(_, chosen_for, _) returned some(command)
      and key == chosen_for
      and bytes == "{command.name}\n".bytes
      and children.Children.send never called
  }

  claim after Skid.next_command returned some(command) {
    children.Children.send called and any journal.command(pump, sent) returned _ {
      is_at(pump, @skid, index) and sent == command
    }
  }

  claim before Skid.next_command(_, asked_for, is_stroke_due) {
    asked_for == index
      and last Clock.monotonic returned now
      and is_stroke_due == (now >= (old @links)[index].stroke_at)
  }

  command =
    @skid.next_command(index, Clock.monotonic() >= @links[index].stroke_at) else return false
  journal.command(@skid.pumps[index], command)

  // A driver that doesn't take the command won't acknowledge it, which the watchdog notices.
  _ = @drivers.send(index, "{command.name}\n")
  true
}

fn Supervisor.receive(edit self, index: Size, chunk: [u8]) {
  // A line that isn't believed is logged all the same, and costs the driver its place.
  claim after Supervisor.accept(_, _, line) returned false {
    journal.ignored(_, line) called and Supervisor.kill(_, index) called
  }

  var unread = copy chunk, lines_read = 0
  loop {
    has_line = @links[index].lines.next_from_buffer(edit unread, false) catch _ {
      // The reader stops for good at a line that's too long, but the rest still has to be logged.
      for line in chunk.split('\n').list()[lines_read..] {
        if not line.is_empty() { journal.ignored(@skid.pumps[index], line) }
      }

      return @kill(index, :bad_line)
    }

    if not has_line { return }
    lines_read += 1
    line = copy @links[index].lines.line()
    if not @accept(index, line) {
      journal.ignored(@skid.pumps[index], line)
      @kill(index, :bad_line)
    }
  }
}

// Returns false if the line isn't one that this driver may send now.
fn Supervisor.accept(edit self, index: Size, line: [u8]) -> Bool {
  require index < @links.size and index < @skid.pumps.size

  // The skid hears what this pump's driver said, and nothing else.
  claim before Skid.acknowledge(_, heard_for, ack) {
    heard_for == index and protocol.parse_message(line) == :ack(ack)
  }

  claim if result and protocol.parse_message(line) is some(:ack(ack)) {
    any journal.ack(pump, received) returned _ {
      identical(pump, @skid.pumps[index]) and received == ack
    }
  }

  // Each trace that goes is logged, with its flush pump.
  claim every at, was in (old @skid).traces {
    if was.remains() and not @skid.traces[at].remains() {
      any journal.flushed(pump, chemical) returned _ {
        is_at(pump, @skid, index) and chemical == was.chemical
      }
    }
  }

  claim every journal.flushed(_, chemical) returned _ {
    any at, was in (old @skid).traces {
      was.chemical == chemical and was.remains() and not @skid.traces[at].remains()
    }
  }

  claim if @skid.pumps[index].is_released() and not (old @skid).pumps[index].is_released() {
    Supervisor.end_driver_if_released(_, index) called
  }

  claim before Watchdog.note_beat { protocol.parse_message(line) == :beat }
  claim before Watchdog.note_ack { Skid.acknowledge returned true }

  // A stroke may have been made at any time up to its acknowledgement, so the wait counts from
  // that.
  claim if @skid.pumps[index].strokes > (old @skid).pumps[index].strokes {
    any Clock.monotonic returned heard_at {
      @links[index].stroke_at >= heard_at + @skid.pumps[index].plan.stroke_ms
    }
  }

  match protocol.parse_message(line) else return false {
    :beat => @links[index].dog.note_beat(@watch.elapsed)
    :ack(ack) => {
      strokes_before = @skid.pumps[index].strokes
      awaiting = @skid.traces_awaiting(index)
      if not @skid.acknowledge(index, ack) { return false }
      pump = @skid.pumps[index]
      edit link = @links[index]
      link.dog.note_ack()
      if pump.strokes > strokes_before {
        link.stroke_at = max(link.stroke_at, Clock.monotonic() + pump.plan.stroke_ms)
      }

      journal.ack(pump, ack)
      for at in awaiting {
        trace = @skid.traces[at]
        if not trace.remains() { journal.flushed(pump, trace.chemical) }
      }

      @end_driver_if_released(index)
    }
  }

  true
}

// Does nothing if the driver is gone, or has been killed already.
fn Supervisor.kill(edit self, index: Size, reason: KillReason) {
  // The pump counts as feeding from now, and nothing more from this driver is believed.
  claim (old @skid).pumps[index].is_released() or @skid.pumps[index].phase == :unattended
  claim if (old @skid).pumps[index].has_driver() {
    children.Children<Size>.stop(_, index) called
      and any journal.kill(pump, why) returned _ { is_at(pump, @skid, index) and why == reason }
  }

  if not @skid.pumps[index].has_driver() { return }
  journal.kill(@skid.pumps[index], reason)
  @skid.lose_driver(index)
  @drivers.stop(index)
}

// Call this when a pump has just been parked, or its driver has just been believed. Without its
// driver, a parked pump that may still be on could never be confirmed stopped.
fn Supervisor.end_driver_if_released(edit self, index: Size) {
  claim identical(@skid, old @skid)
  claim if @skid.pumps[index].is_released() {
    children.Children<Size>.stop(_, index) called
      and (any journal.kill(pump, _) returned _ { is_at(pump, @skid, index) })
      and any journal.parked(pump) returned _ { is_at(pump, @skid, index) }
  } else {
    children.Children.stop never called and journal.parked never called
  }

  pump = @skid.pumps[index]
  if not pump.is_released() { return }
  journal.kill(pump, :parked)
  @drivers.stop(index)
  journal.parked(pump)
}

fn Supervisor.note_exit(edit self, index: Size, status: exec.ExitStatus) {
  claim if (old @skid).pumps[index].is_released() {
    identical(self, old self)
  } else {
    @skid.pumps[index].phase == :unattended and @links[index].launch_at is not none
  }

  if @skid.pumps[index].is_released() { return }
  journal.exit(@skid.pumps[index], status)
  @skid.lose_driver(index)
  @links[index].launch_at = Clock.monotonic() + restart_delay
}

fn Supervisor.end_drivers(edit self) {
  for pump in @skid.pumps {
    if pump.counts_as_feeding() { journal.unconfirmed(pump) }
    if pump.has_driver() { journal.kill(pump, :shutdown) }
  }

  @drivers.stop_all()
}
