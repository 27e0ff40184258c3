// The exit codes of a run. README.md has the operator's table of them.
import ./skid { Skid }

const finished: u8 = 0
const stopped_short: u8 = 1
pub const refused: u8 = 2
const may_be_on: u8 = 3

// The runtime's own exit code for output that couldn't be written. A lost log shares it.
const output_lost: u8 = 101

// `is_all_written` says that the run lost no reply, no line of its log and none of its last table.
pub fn after_run(ended: Skid, is_all_written: Bool) -> u8 {
  spec is_stopped = every pump in ended.pumps { pump.phase == :stopped }
  claim (result == 0) == (is_stopped and ended.has_reached_targets() and is_all_written)
  claim (result == 101) == (is_stopped and ended.has_reached_targets() and not is_all_written)
  claim (result == 1) == (is_stopped and not ended.has_reached_targets())
  claim (result == 3) == not is_stopped

  // The harm: the operator isn't warned of a pump that was left on.
  claim if ended.pumps.any(pump => pump.is_enabled) { result == 3 }

  // The harm: a header is opened for work before its flush is finished.
  claim if result is 0 | 101 { ended.flush_requests.is_empty() }

  if not ended.is_all_stopped() { return may_be_on }
  if not ended.has_reached_targets() { return stopped_short }
  if is_all_written { finished } else { output_lost }
}
