// Standard output, whose reader may be slow or gone. Neither may get in the way of the pumps, so
// replies to the operator are written by a task of their own.
import io
import tasks
import ./journal
import ./losses { Losses }
import ./replies { Replies }

// Writes the replies until they've ended. After a signal, it doesn't wait for the reader past that.
// If the reader has gone, it cancels the tasks beside it.
pub fn write_replies() {
  write_until_canceled()
  if not tasks.is_canceled() { return }

  // The shutdown can take seconds, and a warning mustn't wait for its end.
  tasks.uncanceled(forever, () => {
    tasks.cancel_when(write_until_canceled, () => {
      _ = Replies.changes().wait_until(() => Replies.is_over())
    })
  })
}

fn write_until_canceled() {
  // The harm: a reply vanishes, and the run seems to have gone well.
  claim after Stdout.write_unbuffered returned outcome {
    if outcome is :failed(_) | :malformed { Replies.discard called and Losses.note_reply called }
  }

  while not tasks.is_canceled() and Replies.changes().wait_until(() => Replies.has_news()) {
    text = Replies.pending()
    if text.is_empty() { return }
    match Stdout.write_unbuffered(text, 0) {
      :done => Replies.remove(text.size)
      :failed(:closed) => {
        give_up(text.size)
        return tasks.cancel_siblings()
      }
      :failed(_) | :malformed => give_up(text.size)
      :torn(written) => Replies.remove(written)
      :timed_out | :canceled => {}
    }
  }
}

// Writes any replies that are left, and then this text. It waits for the reader, but only for a
// moment after a signal. Returns false if that write failed.
pub fn write_last(text: Str) -> Bool {
  claim if result { write_pending returned true }

  Replies.add(text)
  if tasks.is_canceled() { tasks.uncanceled(2s, write_pending) } else { write_pending() }
}

fn write_pending() -> Bool {
  claim if result { io.write_stdout returned _ }

  text = Replies.pending()
  io.write_stdout(text) catch _ {
    give_up(text.size)
    return false
  }

  true
}

fn give_up(bytes: Size) {
  Replies.discard(bytes)
  is_first = Losses.note_reply()
  if is_first { journal.reply_lost() }
}
