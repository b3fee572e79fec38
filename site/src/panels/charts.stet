// Charts of the last few seconds: every bird's liquid and sips, and one bird's temperatures.
import ../play
import ../rules/flock { Name }
import ../rules/history { Trace, span }
import ../rules/liquid

const most_raised = liquid.neck_capacity + liquid.head_capacity

pub view Charts() {
  <section class="panel" aria-labelledby="rhythms">
    <header>
      <h2 id="rhythms">"Rhythms"</h2>
      <p>"How high the liquid has climbed. ● is a sip, and ○ a nod that missed."</p>
    </header>
    <div class="lanes">
      for name in play.seated {
        <Lane name={name} trace={play.past.trace(name)}/>
      }
    </div>
    if play.selected is some(name) {
      <Temperatures name={name} trace={play.past.trace(name)}/>
      <p class="axis"><span>"{history.seconds_kept} seconds ago"</span><span>"now"</span></p>
    } else {
      <p>"There are no birds to chart."</p>
    }
  </section>
}

view Lane(name: Name, trace: Trace) {
  live line = trace.points(sample => F64(most_raised - sample.raised))

  <div class="lane {name.name}">
    <span>{name.label}</span>
    <svg
      viewBox="0 0 {span} {most_raised}"
      preserveAspectRatio="none"
      role="img"
      aria-label="{name.label}'s liquid"
    >
      <polygon points="{span + 1 - trace.samples.size},{most_raised} {@line} {span},{most_raised}"/>
      <polyline points={@line}/>
      for i, mark in trace.marks key i {
        <path class="mark" class.sip={mark.is_sip} d="M {mark.x} 40 h 0.001"/>
        if not mark.is_sip { <path class="hole" d="M {mark.x} 40 h 0.001"/> }
      }
    </svg>
  </div>
}

// The lowest and highest whole degrees to chart. They move in steps, so the scale seldom jumps.
fn scale_for(trace: Trace) -> (Int, Int) {
  var low = 16.0, high = 24.0
  for sample in trace.samples {
    low = min(low, min(sample.warmth.head, sample.warmth.belly))
    high = max(high, max(sample.warmth.head, sample.warmth.belly))
  }

  ((low / 4.0).floor().to_int_clamped() * 4, (high / 4.0).ceil().to_int_clamped() * 4)
}

view Temperatures(name: Name, trace: Trace) {
  live scale = scale_for(trace)
  live low = @scale.0
  live high = @scale.1

  <header>
    <h3>"{name.label}'s temperatures"</h3>
    <p>
      <span class="belly">"Belly"</span>
      " and "
      <span class="head">"head"</span>
      ". The gap between them lifts the liquid."
    </p>
  </header>
  <div class="temperatures">
    <div class="scale">
      <span>"{@high} °C"</span><span>"{(@high + @low) / 2} °C"</span><span>"{@low} °C"</span>
    </div>
    // Heights are tenths of a degree below zero, which turns the chart the right way up.
    <svg
      viewBox="0 {-10 * @high} {span} {10 * (@high - @low)}"
      preserveAspectRatio="none"
      role="img"
      aria-label="{name.label}'s temperatures"
    >
      <path
        class="grid"
        d="M 0 {-10 * @high} H {span} M 0 {-5 * (@high + @low)} H {span} M 0 {-10 * @low} H {span}"
      />
      <polyline class="belly" points={trace.points(sample => -10.0 * sample.warmth.belly)}/>
      <polyline class="head" points={trace.points(sample => -10.0 * sample.warmth.head)}/>
    </svg>
  </div>
}
