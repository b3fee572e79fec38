// A card below each seat, with the readings of the bird that's in it.
import icons { Icon }
import ../camera
import ../play
import ../rules/flock { Member }
import ../rules/liquid { Liquid }
import ../rules/mood
import ../rules/seats { Seat }

pub view Cards() {
  <ul class="cards" aria-label="The flock" tabindex="-1">
    for seat in 0..seats.seat_count {
      <li class.elsewhere={seats.cup_of(seat) != camera.cup}>
        if play.flock.sitter(seat) is some(member) {
          <Card member={member}/>
        } else if play.is_in_puzzle {
          <p class="vacancy locked"><Icon name={icons.lock}/>"No extra birds"</p>
        } else {
          <Vacancy seat={seat}/>
        }
      </li>
    }
  </ul>
}

view Card(member: Member) {
  live bird = member.bird
  live state = mood.of(play.flock, member)
  live is_selected = play.selected == member.name

  <article class="bird-card {member.name.name}" class.selected={@is_selected}>
    <header>
      <button class="plain" aria-pressed={@is_selected} on.click={play.select(member.name)}>
        {member.name.label}
      </button>
      <span class="wetness">"{@bird.felt.percent()}% wet"</span>
    </header>
    <p class="mood">
      {if play.is_in_puzzle { @state.summary_in_puzzle() } else { @state.summary() }}
    </p>
    <LiquidBar liquid={@bird.liquid}/>
    <dl>
      <Reading part="Belly" units={@bird.liquid.belly} degrees={@bird.warmth.belly}/>
      <Reading part="Neck" units={@bird.liquid.neck} degrees={none}/>
      <Reading part="Head" units={@bird.liquid.head} degrees={@bird.warmth.head}/>
    </dl>
  </article>
}

view LiquidBar(liquid: Liquid) {
  <div class="liquid-bar" aria-hidden="true">
    <span style.flex-grow={liquid.belly}></span>
    <span style.flex-grow={liquid.neck}></span>
    <span style.flex-grow={liquid.head}></span>
  </div>
}

view Reading(part: Str, units: Int, degrees: F64?) {
  <div>
    <dt>{part}</dt>
    <dd class="units">{units}</dd>
    if degrees is some(celsius) { <dd class="degrees">"{celsius.to_fixed(1)} °C"</dd> }
  </div>
}

view Vacancy(seat: Seat) {
  name = play.flock.next_in_box() else return

  <button
    class="plain vacancy"
    aria-label="Set out {name.label} in seat {seat + 1}"
    on.click={play.touch(name, :place(seat, :close))}
  >
    <Icon name={icons.plus}/>
    "Set out {name.label}"
  </button>
}
