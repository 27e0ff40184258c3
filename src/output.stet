// Standard output, whose reader may be slow or gone. Neither may get in the way of the pumps, so
// replies to the operator are written by a task of their own.
import io
import tasks
import ./journal

// Past this, the operator's input waits for the reader, so that replies can't fill the memory.
const max_backlog_bytes = 1 << 20

pub type Backlog {
  unwritten: List<u8> = [],
  has_warned: Bool = false,
  has_lost: Bool = false,
  // The output may end partway through a line, and no newline is waiting to be written.
  needs_newline: Bool = false,
  has_ended: Bool = false,
  changed: tasks.Notify,
}
  claim every method {
    if old @has_lost { @has_lost }
  }

pub shared port Replies = Backlog {
  add,
  warn_of_lost_log,
  end,
  remove,
  lose,
  pending,
  has_lost_replies,
  has_room,
  has_news,
  is_over,
  changes,
}

pub fn Backlog.new() -> Backlog { Backlog { changed: tasks.Notify.new() } }

fn Backlog.add(edit self, text: Str) {
  if replace(edit @needs_newline, false) { @unwritten.push('\n') }
  @unwritten.extend("{text}\n")
  @changed.wake_all()
}

// Only the first call adds the warning.
fn Backlog.warn_of_lost_log(edit self) {
  if not @has_warned { @add("warning: the log can't be written") }
  @has_warned = true
}

// Says that there will be no more replies.
fn Backlog.end(edit self) {
  @has_ended = true
  @changed.wake_all()
}

fn Backlog.remove(edit self, bytes: Size) {
  @unwritten.remove_range(0, bytes)
  @changed.wake_all()
}

// Removes bytes whose write failed. That doesn't say how far it got, so what follows needs a
// newline.
fn Backlog.lose(edit self, bytes: Size) {
  claim @has_lost

  @remove(bytes)
  @has_lost = true
  if @unwritten.is_empty() { @needs_newline = true } else { @unwritten.insert(0, '\n') }
}

fn Backlog.pending(self) -> List<u8> { @unwritten }
fn Backlog.has_lost_replies(self) -> Bool { @has_lost }
fn Backlog.has_room(self) -> Bool { @unwritten.size < max_backlog_bytes }
fn Backlog.has_news(self) -> Bool { @has_ended or not @unwritten.is_empty() }
fn Backlog.is_over(self) -> Bool { @has_ended }
fn Backlog.changes(self) -> tasks.Notify { @changed }

// Returns false if the task was canceled first.
pub fn wait_for_room() -> Bool { Replies.changes().wait_until(() => Replies.has_room()) }

// Writes the replies until they've ended. After a signal, it doesn't wait for the reader past that.
// If the reader has gone, it cancels the tasks beside it.
pub fn write_replies() {
  write_until_canceled()
  if not tasks.is_canceled() { return }

  // The shutdown can take seconds, and a warning mustn't wait for its end.
  tasks.uncanceled(forever, () => {
    tasks.cancel_when(write_until_canceled, () => {
      _ = Replies.changes().wait_until(() => Replies.is_over())
    })
  })
}

fn write_until_canceled() {
  // The harm: a reply vanishes, and the run seems to have gone well.
  claim after Stdout.write_unbuffered returned outcome {
    if outcome is :failed(_) | :malformed { Replies.lose called }
  }

  while not tasks.is_canceled() and Replies.changes().wait_until(() => Replies.has_news()) {
    text = Replies.pending()
    if text.is_empty() { return }
    match Stdout.write_unbuffered(text, 0) {
      :done => Replies.remove(text.size)
      :failed(:closed) => {
        give_up(text.size)
        return tasks.cancel_siblings()
      }
      :failed(_) | :malformed => give_up(text.size)
      :torn(written) => Replies.remove(written)
      :timed_out | :canceled => {}
    }
  }
}

// Writes any replies that are left, and then this text. It waits for the reader, but only for a
// moment after a signal. Returns false if this or any earlier reply wasn't written whole.
pub fn write_last(text: Str) -> Bool {
  claim if result {
    write_pending returned true and Replies.has_lost_replies returned false
  }

  Replies.add(text)
  is_written = if tasks.is_canceled() {
    tasks.uncanceled(2s, write_pending)
  } else {
    write_pending()
  }

  is_written and not Replies.has_lost_replies()
}

fn write_pending() -> Bool {
  claim if result { io.write_stdout returned _ }

  text = Replies.pending()
  io.write_stdout(text) catch _ {
    give_up(text.size)
    return false
  }

  true
}

fn give_up(bytes: Size) {
  is_first = not Replies.has_lost_replies()
  Replies.lose(bytes)
  if is_first { journal.reply_lost() }
}
