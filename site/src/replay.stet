// The rules work out a whole reaction at once. A Replay shows it to the player a step at a time.
import ./rules/things { Thing }

const slide_seconds = 0.14
const spark_seconds = 0.45

// `progress` goes from 0 to 1 during each step.
pub type Replay {
  positions: List<List<Thing>>,
  pub readonly step: Int = 0,
  pub readonly progress: F64 = 0.0,
}
  claim 0 <= @step < @positions.size - 1

pub fn Replay.new(take positions: List<List<Thing>>) -> Replay {
  require positions.size >= 2
  claim result.positions == positions and result.step == 0

  Replay { positions }
}

pub fn Replay.from(self) -> [Thing] { @positions[@step] }
pub fn Replay.to(self) -> [Thing] { @positions[@step + 1] }

pub fn Replay.nearest(self) -> List<Thing> {
  if @progress < 0.5 { @from() } else { @to() }
}

// Whether charge is passing in this step. If it isn't, things are sliding.
pub fn Replay.is_spark(self) -> Bool {
  any i in 0..@from().size { @from()[i].charge != @to()[i].charge }
}

// Returns false once the replay is over.
pub fn Replay.advance(edit self, seconds: F64) -> Bool {
  // However long a frame takes, no step is skipped, and it ends only on the last one.
  claim @positions == old @positions and old @step <= @step <= old @step + 1
  claim result or old @step == @positions.size - 2

  // Nor does it stall.
  claim if old @progress >= 0.0 and seconds >= spark_seconds { not result or @step > old @step }

  @progress += seconds / (if @is_spark() { spark_seconds } else { slide_seconds })
  if @progress < 1.0 { return true }
  if @step + 2 == @positions.size { return false }
  @step += 1
  @progress = @progress.floor_mod(1.0)
  true
}
