// Each driver's life: its start, its commands, what it says, and its end.
part of supervisor

// A driver that keeps failing mustn't be restarted in a tight loop.
const restart_delay = 500ms

// Whether a log entry about this pump has the name of the one at that position.
spec fn is_at(pump: Pump, skid: Skid, index: Int) -> Bool {
  pump.plan.name == skid.pumps[index].plan.name
}

fn new_reader() -> streams.LineReader { streams.LineReader.new_fail_fast(protocol.max_line_bytes) }

fn Supervisor.launch_due_drivers(edit self) {
  for index in 0..@links.size {
    if @links[index].launch_at is some(due) and due <= Clock.monotonic() { @launch(index) }
  }
}

fn Supervisor.launch(edit self, index: Size) {
  // Only a new process counts as a fresh driver.
  claim before Skid.attach_driver(_, attached) {
    attached == index and start_driver returned :started(_)
  }

  claim any journal.launch(pump, is_restart) returned _ {
    is_at(pump, @skid, index) and is_restart == (old @links)[index].has_had_driver
  }

  started = start_driver("{@devices}/{@skid.pumps[index].plan.name}", @heartbeat)
  pid = if started is :started(child) { Exec.pid(child) } else { 0 }
  journal.launch(@skid.pumps[index], @links[index].has_had_driver, pid)
  if started is :started(_) { @skid.attach_driver(index) }

  // A start that failed comes back as an exit.
  if not @drivers.add(index, started) { panic("a pump's last driver has exited by now") }
  edit link = @links[index]
  link.lines = new_reader()
  link.dog = Watchdog.new(@heartbeat, @watch.elapsed)
  link.launch_at = none
  link.has_had_driver = true
}

fn start_driver(device: Path, heartbeat: Duration) -> exec.StartResult {
  options = exec.Start {
    input: :pipe,
    output: :pipe,
    error: :pipe,
    input_permit: exec.any_input(),
    group: :new_group,          // The terminal's Ctrl-C is for the supervisor alone.
    parent_death_signal: :hup,  // The driver then switches its pump off.
  }

  interval = exec.any_argument("{heartbeat.ms()}ms")
  exec.start("/proc/self/exe driver --heartbeat {interval} -- {exec.any_argument(device)}", options)
}

// Returns the pumps whose drivers were sent one.
fn Supervisor.send_commands(edit self) -> List<Size> {
  claim every Supervisor.send_next_command(_, index) returned is_sent {
    if is_sent { result.has(index) }
  }

  var asked = List<Size>()
  for index in 0..@links.size {
    if @send_next_command(index) { asked.push(index) }
  }

  asked
}

// Returns false if there's no command for this pump now.
fn Supervisor.send_next_command(edit self, index: Size) -> Bool {
  // What's sent is what the skid chose, and it goes to that pump's driver, once.
  claim before children.Children<Size>.send(_, key, bytes) {
    last Skid.next_command(_, chosen_for, _) returned some(command)
      and key == chosen_for
      and bytes == "{command.name}\n".bytes
      and children.Children.send never called
  }

  claim after Skid.next_command returned some(command) {
    children.Children.send called and any journal.command(pump, sent) returned _ {
      is_at(pump, @skid, index) and sent == command
    }
  }

  claim before Skid.next_command(_, asked_for, is_stroke_due) {
    asked_for == index
      and last Clock.monotonic returned now
      and is_stroke_due == (now >= (old @links)[index].stroke_at)
  }

  command =
    @skid.next_command(index, Clock.monotonic() >= @links[index].stroke_at) else return false
  journal.command(@skid.pumps[index], command)

  // A driver that doesn't take the command won't acknowledge it, which the watchdog notices.
  _ = @drivers.send(index, "{command.name}\n")
  true
}

// What the loop hears from.
type Source = output(pump: Size) | error(pump: Size) | exit(pump: Size)

// Takes in what the last wait read, and returns where that came from.
fn Supervisor.take_news(edit self) -> List<Source> {
  claim identical(@watch, old @watch)

  var sources = List<Source>()
  while @drivers.next() is some(event) {
    match take event {
      :output(index, chunk) => {
        sources.push(:output(index))
        @receive(index, chunk)
      }
      :error(index, text) => {
        sources.push(:error(index))
        journal.complaint(@skid.pumps[index], text)
      }
      :exited(index, result) => {
        sources.push(:exit(index))
        @note_exit(index, result.status)
      }
      :writable(_) => {}
    }
  }

  sources
}

fn Supervisor.receive(edit self, index: Size, chunk: [u8]) {
  // A line that isn't believed is logged all the same, and costs the driver its place.
  claim after Supervisor.accept(_, _, line) returned false {
    journal.ignored(_, line) called and Supervisor.kill(_, index) called
  }

  var unread = copy chunk, lines_read = 0
  loop {
    has_line = @links[index].lines.next_from_buffer(edit unread, false) catch _ {
      // The reader stops for good at a line that's too long, but the rest still has to be logged.
      for line in chunk.split('\n').list()[lines_read..] {
        if not line.is_empty() { journal.ignored(@skid.pumps[index], line) }
      }

      return @kill(index, :bad_line)
    }

    if not has_line { return }
    lines_read += 1
    line = copy @links[index].lines.line()
    if not @accept(index, line) {
      journal.ignored(@skid.pumps[index], line)
      @kill(index, :bad_line)
    }
  }
}

// Returns false if the line isn't one that this driver may send now.
fn Supervisor.accept(edit self, index: Size, line: [u8]) -> Bool {
  require index < @links.size and index < @skid.pumps.size

  // The skid hears what this pump's driver said, and nothing else.
  claim before Skid.acknowledge(_, heard_for, ack) {
    heard_for == index and protocol.parse_message(line) == :ack(ack)
  }

  claim if result and protocol.parse_message(line) is some(:ack(ack)) {
    any journal.ack(pump, received) returned _ {
      identical(pump, @skid.pumps[index]) and received == ack
    }
  }

  // Each trace that goes is logged, with its flush pump.
  claim every at, was in (old @skid).traces {
    if was.remains() and not @skid.traces[at].remains() {
      any journal.flushed(pump, chemical) returned _ {
        is_at(pump, @skid, index) and chemical == was.chemical
      }
    }
  }

  claim every journal.flushed(_, chemical) returned _ {
    any at, was in (old @skid).traces {
      was.chemical == chemical and was.remains() and not @skid.traces[at].remains()
    }
  }

  claim if @skid.pumps[index].is_released() and not (old @skid).pumps[index].is_released() {
    Supervisor.end_driver_if_released(_, index) called
  }

  claim before Watchdog.note_beat { protocol.parse_message(line) == :beat }
  claim before Watchdog.note_ack { Skid.acknowledge returned true }

  // A stroke may have been made at any time up to its acknowledgement, so the wait counts from
  // that.
  claim if @skid.pumps[index].strokes > (old @skid).pumps[index].strokes {
    any Clock.monotonic returned heard_at {
      @links[index].stroke_at >= heard_at + @skid.pumps[index].plan.stroke_ms
    }
  }

  match protocol.parse_message(line) else return false {
    :beat => @links[index].dog.note_beat(@watch.elapsed)
    :ack(ack) => {
      strokes_before = @skid.pumps[index].strokes
      awaiting = @skid.traces_awaiting(index)
      if not @skid.acknowledge(index, ack) { return false }
      pump = @skid.pumps[index]
      edit link = @links[index]
      link.dog.note_ack()
      if pump.strokes > strokes_before {
        link.stroke_at = max(link.stroke_at, Clock.monotonic() + pump.plan.stroke_ms)
      }

      journal.ack(pump, ack)
      for at in awaiting {
        trace = @skid.traces[at]
        if not trace.remains() { journal.flushed(pump, trace.chemical) }
      }

      @end_driver_if_released(index)
    }
  }

  true
}

// Does nothing if the driver is gone, or has been killed already.
fn Supervisor.kill(edit self, index: Size, reason: KillReason) {
  // The pump counts as feeding from now, and nothing more from this driver is believed.
  claim (old @skid).pumps[index].is_released() or @skid.pumps[index].phase == :unattended
  claim if (old @skid).pumps[index].has_driver() {
    children.Children<Size>.stop(_, index) called
      and any journal.kill(pump, why) returned _ { is_at(pump, @skid, index) and why == reason }
  }

  if not @skid.pumps[index].has_driver() { return }
  journal.kill(@skid.pumps[index], reason)
  @skid.lose_driver(index)
  @drivers.stop(index)
}

// Call this when a pump has just been parked, or its driver has just been believed. Without its
// driver, a parked pump that may still be on could never be confirmed stopped.
fn Supervisor.end_driver_if_released(edit self, index: Size) {
  claim identical(@skid, old @skid)
  claim if @skid.pumps[index].is_released() {
    children.Children<Size>.stop(_, index) called
      and (any journal.kill(pump, _) returned _ { is_at(pump, @skid, index) })
      and any journal.parked(pump) returned _ { is_at(pump, @skid, index) }
  } else {
    children.Children.stop never called and journal.parked never called
  }

  pump = @skid.pumps[index]
  if not pump.is_released() { return }
  journal.kill(pump, :parked)
  @drivers.stop(index)
  journal.parked(pump)
}

fn Supervisor.note_exit(edit self, index: Size, status: exec.ExitStatus) {
  claim if (old @skid).pumps[index].is_released() {
    identical(self, old self)
  } else {
    @skid.pumps[index].phase == :unattended and @links[index].launch_at is not none
  }

  if @skid.pumps[index].is_released() { return }
  journal.exit(@skid.pumps[index], status)
  @skid.lose_driver(index)
  @links[index].launch_at = Clock.monotonic() + restart_delay
}

fn Supervisor.end_drivers(edit self) {
  for pump in @skid.pumps {
    if pump.counts_as_feeding() { journal.unconfirmed(pump) }
    if pump.has_driver() { journal.kill(pump, :shutdown) }
  }

  @drivers.stop_all()
}
