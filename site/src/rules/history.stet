// Readings of every bird from the recent past, for the charts.
import ./diary { Nod }
import ./flock { Flock, Name }
import ./ticks
import ./warmth { Warmth }

pub const seconds_kept = 40
pub const samples_per_second = 5

// The charts are this many samples wide, with the newest at the right.
pub const span = seconds_kept * samples_per_second

const ticks_per_sample = ticks.per_second / samples_per_second

pub data Sample { raised: Int, warmth: Warmth }
pub data Mark { x: Int, is_sip: Bool }
pub data Trace { samples: List<Sample> = [], marks: List<Mark> = [] }

pub type History { traces: List<Trace> }

pub fn History.new() -> History { History { traces: List.filled(Name.all.size, Trace {}) } }

pub fn History.trace(self, name: Name) -> read Trace { @traces[Int(name)] }

pub fn is_due(flock: Flock) -> Bool { flock.now % ticks_per_sample == 0 }

pub fn History.record(edit self, flock: Flock) {
  for member in flock.members {
    edit trace = @traces[Int(member.name)]
    trace.samples.push(Sample { raised: member.bird.liquid.raised(), warmth: member.bird.warmth })
    if trace.samples.size > span + 1 { _ = trace.samples.remove(0) }
    trace.marks = member.diary.nods.filter_map(nod => mark_for(nod, flock.now))
  }
}

fn mark_for(nod: Nod, now: Int) -> Mark? {
  x = span - (now - nod.tick) / ticks_per_sample
  if x < 0 { none } else { Mark { x, is_sip: nod.is_sip } }
}

// The points of a chart's line, as SVG writes them.
pub fn Trace.points(self, height_of: fn(Sample) -> F64) -> Text {
  var points = List<Text>()
  for i, sample in @samples {
    points.push("{span + 1 - @samples.size + i},{height_of(sample).to_fixed(1)}")
  }

  points.join(" ")
}
