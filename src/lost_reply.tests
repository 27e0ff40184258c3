// These tests give the supervisor's output a disk that fills up.
import server/scenarios { start_command, wait }
import ./main
import ./plans { rivals }
import ./rig { device, events, rivals_table, with_plant }

type FreeSpace { bytes: Size? = none }

fn FreeSpace.set(edit self, bytes: Size?) { @bytes = bytes }

// Returns how many of these bytes fit.
fn FreeSpace.use_up(edit self, wanted: Size) -> Size {
  free = @bytes else return wanted
  @bytes = max(free - wanted, 0)
  min(free, wanted)
}

shared port Room = FreeSpace { set, use_up }

// Like a real one, it doesn't say how much it wrote before it failed.
data FillingOutput {}

FillingOutput is Stdout {
  forward write, flush

  fn write_unbuffered(self, data: [u8], more_ms: Int) -> Stdout.write_unbuffered {
    size = Room.use_up(data.size)
    if size == data.size { return Stdout.write_unbuffered(data, more_ms) }
    if size > 0 { _ = Stdout.write_unbuffered(data[..size], more_ms) }
    :failed(:full)
  }
}

with scenarios, Room = FreeSpace {}

table Typed | line: Str          | reply: Str {
  status    | "status"           | rivals_table
  target    | "target acid 500"  | "ok\n"
  mistake   | "target acid 8O00" | "error: a target is a whole number of microlitres\n"
}

// The disk has so many bytes free for a reply, or else plenty.
type FewBytes = Int where 0 <= it <= 60
type Session = List<(Typed, FewBytes?)> where it.size <= 5

test "a run exits with 101 just when a reply isn't whole, and the next begins on a new line" (
  session: Session,
  room_for_table: FewBytes?,
) {
  set_time_limit(120s)
  with_plant(
    rivals,
    program: () => {
      with Stdout = FillingOutput {} { main.main() }
    },
    () => {
      skid = start_command("run plant")
      wait(2s)
      var is_whole = true

      // The end of the input prints what `status` does.
      for step, (typed, room) in session + [(Typed.status, room_for_table)] {
        printed = skid.stdout()
        Room.set(room)
        if step < session.size { skid.type_text("{typed.line}\n") } else { skid.close_input() }

        wait(100ms)
        added = skid.stdout()[printed.size..]
        if is_whole { expect typed.reply.starts_with(added) }
        if room is none { expect "\n{skid.stdout()}".ends_with("\n{typed.reply}") }
        is_whole = is_whole and added == typed.reply
        notices = events(skid.stderr()).count(event => event == "a reply was lost")
        expect notices == if is_whole { 0 } else { 1 }
      }

      expect skid.wait_for_exit(1s) == if is_whole { 0 } else { 101 }
      expect device("acid") == "off 2" and device("hypo") == "off 2"
    },
  )
}
