// Counts the writes that have begun and haven't ended, any of which could still fail.
import tasks
import ./refusal { Refusal }

const write_ended = tasks.Notify.new()

shared port UnderWay = Count { begin, end, is_zero }
default UnderWay = Count {}

type Count { writes: Int = 0 }

fn Count.begin(edit self) { @writes += 1 }

fn Count.end(edit self) {
  @writes -= 1
  write_ended.wake_all()
}

fn Count.is_zero(self) -> Bool { @writes == 0 }

// A write is under way until this is dropped, however its task ends.
pub unique type Write {} cleanup UnderWay.end()

pub fn begin() -> Write {
  UnderWay.begin()
  Write {}
}

pub fn wait_for_all() {
  if not write_ended.wait_until(forever, () => UnderWay.is_zero()) { fail Refusal.not_saved }
}
