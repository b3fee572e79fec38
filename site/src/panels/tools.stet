// The buttons that work on the selected bird.
import icons { Icon }
import ../play
import ../rules/flock { Member, Touch }
import ../rules/mood
import ../rules/seats { Seat }

pub view Tools() {
  <section class="tools" aria-label="Tools" tabindex="-1">
    if play.selected is some(name) and play.flock.member(name).seat is some(seat) {
      <BirdTools member={play.flock.member(name)} seat={seat}/>
    } else {
      <p class="advice">"The table is empty. Set out a bird to begin."</p>
    }
  </section>
}

view BirdTools(member: Member, seat: Seat) {
  live bird = member.bird
  live is_covered = play.flock.is_covered(member.name)
  live state = mood.of(play.flock, member)

  fn touch(how: Touch) { play.touch(member.name, how) }

  <p class="advice {member.name.name}">
    <strong>{member.name.label}</strong>
    if play.attempt is some(attempt) {
      " {mood.advice_in_puzzle(@state, attempt.phase())}"
    } else {
      " {mood.advice(@state)}"
    }
  </p>
  <div class="toolbar">
    <fieldset class="by-hand" disabled={@is_covered or play.is_in_puzzle} aria-label="By hand">
      <button class="primary" on.click={touch(:dunk)}><Icon name={icons.droplets}/>"Dunk"</button>
      <button on.click={touch(:flick)}><Icon name={icons.zap}/>"Flick"</button>
      <button aria-pressed={@bird.is_warmed} on.click={play.toggle_warmth(member.name)}>
        <Icon name={icons.pointer}/>"Warm"
      </button>
      <button on.click={touch(:towel)}><Icon name={icons.towel_rack}/>"Towel"</button>
    </fieldset>
    <fieldset disabled={not play.can_arrange} aria-label="Air">
      <button
        aria-pressed={play.flock.fan.is_aimed_at(member)}
        on.click={play.toggle_fan_over(member.name)}
      >
        <Icon name={icons.fan}/>"Fan"
      </button>
      <button aria-pressed={@is_covered} on.click={play.toggle_jar(member.name)}>
        <Icon name={icons.bell}/>"Jar"
      </button>
    </fieldset>
    <fieldset disabled={@is_covered or not play.can_arrange} aria-label="Balance">
      <label class="slider">
        "Pivot"
        <input
          type="range"
          min="-5"
          max="5"
          value={@bird.pivot}
          on.input={touch(:slide_pivot(value))}
        />
      </label>
      <span class="notch">{notch_name(@bird.pivot)}</span>
    </fieldset>
    <fieldset disabled={@is_covered or not play.can_arrange} aria-label="Place">
      <MoveButton
        member={member}
        to={play.flock.seat_beside(seat, -1)}
        label="Move left"
        icon={icons.arrow_left}
      />
      <MoveButton
        member={member}
        to={play.flock.seat_beside(seat, 1)}
        label="Move right"
        icon={icons.arrow_right}
      />
      <button
        aria-pressed={@bird.stance == :back}
        on.click={touch(:place(seat, if @bird.stance == :back { :close } else { :back }))}
      >
        <Icon name={icons.footprints}/>"Stand back"
      </button>
      <button disabled={play.is_in_puzzle} on.click={touch(:put_away)}>
        <Icon name={icons.package}/>"Put away"
      </button>
    </fieldset>
  </div>
}

fn notch_name(pivot: Int) -> Text {
  if pivot == 0 { "middle" } else if pivot > 0 { "{pivot} up" } else { "{-pivot} down" }
}

view MoveButton(member: Member, to: Seat?, label: Str, icon: icons.Drawing) {
  <button
    class="icon"
    aria-label={label}
    disabled={to is none}
    on.click={if to is some(seat) { play.touch(member.name, :place(seat, member.bird.stance)) }}
  >
    <Icon name={icon}/>
  </button>
}
