// Reads the operator's typed lines, and obeys them.
part of supervisor

// An input that has ended would be ready in every round, so it's left alone from then on.
fn read_input(has_input: Bool) -> Stdin.read {
  claim if result is :ok(chunk) { Stdin.read returned :ok(chunk) }

  if has_input and replies.wait_for_room() { return Stdin.read(4096) }
  _ = tasks.sleep(forever)
  :canceled
}

fn Supervisor.read_requests(edit self, chunk: [u8]) {
  claim before Supervisor.obey(_, line) {
    last console.LineBuffer.add returned some(ended) and ended == line
  }

  // The buffer gets these bytes in order, and no others.
  claim before console.LineBuffer.add(_, byte) {
    chunk.get(console.LineBuffer.add.calls.size) == byte
  }

  for byte in chunk {
    edit buffer = @typed else return
    ended = buffer.add(byte) catch mistake {
      refuse(mistake)
      continue
    }

    if ended is some(line) { @obey(line) }
  }
}

fn Supervisor.end_input(edit self) {
  if @typed.take() is some(buffer) and buffer.is_partway() { refuse(:no_newline) }
}

fn refuse(mistake: console.Mistake) { Replies.add("error: {mistake.message}") }

fn Supervisor.obey(edit self, line: [u8]) {
  proved require line.size <= 1024
  claim before Skid.set_target(_, index, target_ul) {
    console.parse returned some(:target(index, target_ul))
  }

  claim before Skid.request_flush(_, header) { console.parse returned some(:flush(header)) }
  claim before Skid.park(_, index) { console.parse returned some(:park(index)) }

  // The harm: the operator is told `ok`, and the pump is still in the run.
  claim every console.parse returned request {
    if request is some(:park(index)) { index < @skid.pumps.size and @skid.pumps[index].is_parked }
  }

  // The harm: parking changes a target or a dose.
  claim every console.parse returned request {
    if request is some(:park(_)) {
      every index, was in (old @skid).pumps {
        @skid.pumps[index].target_ul == was.target_ul and @skid.pumps[index].strokes == was.strokes
      }
    }
  }

  claim every index, was in (old @skid).pumps {
    if @skid.pumps[index].is_released() and not was.is_released() {
      Supervisor.end_driver_if_released(_, index) called
    }
  }

  request = console.parse(line, @skid) catch mistake { return refuse(mistake) }

  match request else return {
    :quit => @halt()
    :status => Replies.add(console.status(@skid))
    :flush(header) => {
      @skid.request_flush(header)
      Replies.add("ok")
    }
    :park(index) => {
      if not @skid.pumps[index].is_parked {
        @skid.park(index)
        @end_driver_if_released(index)
      }

      // The wait that read this line wrote out the commands that were queued, so none follows this.
      Replies.add("ok")
    }
    :target(index, microlitres) => {
      @skid.set_target(index, microlitres)
      journal.target(@skid.pumps[index])
      Replies.add("ok")
    }
  }
}
