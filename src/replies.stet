// The replies to the operator that are waiting for src/output.stet to write them.
import tasks

// Past this, the operator's input waits for the reader, so that replies can't fill the memory.
const max_backlog_bytes = 1 << 20

pub type Backlog {
  unwritten: List<u8> = [],
  // The output may end partway through a line, and no newline is waiting to be written.
  needs_newline: Bool = false,
  has_ended: Bool = false,
  changed: tasks.Notify,
}

pub shared port Replies = Backlog {
  add,
  end,
  remove,
  discard,
  pending,
  has_room,
  has_news,
  is_over,
  changes,
}

pub fn Backlog.new() -> Backlog { Backlog { changed: tasks.Notify.new() } }

fn Backlog.add(edit self, text: Str) {
  if replace(edit @needs_newline, false) { @unwritten.push('\n') }
  @unwritten.extend("{text}\n")
  @changed.wake_all()
}

// Says that there will be no more replies.
fn Backlog.end(edit self) {
  @has_ended = true
  @changed.wake_all()
}

fn Backlog.remove(edit self, bytes: Size) {
  @unwritten.remove_range(0, bytes)
  @changed.wake_all()
}

// Removes bytes whose write failed. That doesn't say how far it got, so what follows needs a
// newline.
fn Backlog.discard(edit self, bytes: Size) {
  @remove(bytes)
  if @unwritten.is_empty() { @needs_newline = true } else { @unwritten.insert(0, '\n') }
}

fn Backlog.pending(self) -> List<u8> { @unwritten }
fn Backlog.has_room(self) -> Bool { @unwritten.size < max_backlog_bytes }
fn Backlog.has_news(self) -> Bool { @has_ended or not @unwritten.is_empty() }
fn Backlog.is_over(self) -> Bool { @has_ended }
fn Backlog.changes(self) -> tasks.Notify { @changed }

// Returns false if the task was canceled first.
pub fn wait_for_room() -> Bool { Replies.changes().wait_until(() => Replies.has_room()) }
