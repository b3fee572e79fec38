// The selected bird, larger, with a lamp for each part of its cycle that's happening now.
import ../play
import ../rules/flock { Member }
import ../rules/shape
import ../scene/coupe { Coupe }
import ../scene/flamingo { Flamingo }

pub view CloseUp() {
  <section class="panel" aria-labelledby="close-up">
    <header>
      <h2 id="close-up">"How it works"</h2>
      <p>"Rings mark the beak's tip and the neck's lower end."</p>
    </header>
    if play.selected is some(name) {
      <Workings member={play.flock.member(name)}/>
    } else {
      <p>"Set out a bird to see inside it."</p>
    }
  </section>
}

view Workings(member: Member) {
  live bird = member.bird
  live liquid = @bird.liquid
  live cup = play.flock.cup_for(member)
  live is_uncovered = @bird.is_uncovered()
  live is_drinking = @cup.is_reached(@bird.pose(), @bird.stance)

  <div class="close-up {member.name.name}">
    <svg viewBox="-130 -165 410 290" role="img" aria-label="{member.name.label}, close up">
      <Flamingo bird={@bird}>
        <circle
          class="ring"
          class.lit={@is_uncovered}
          cx={shape.neck_end.ahead}
          cy={-shape.neck_end.up}
          r="12"
        />
        <circle
          class="ring beak-ring"
          class.lit={@is_drinking}
          cx={shape.beak_tip.ahead}
          cy={-shape.beak_tip.up}
          r="12"
        />
      </Flamingo>
      <g transform="translate({@bird.stance.distance} 0)"><Coupe cup={@cup}/></g>
    </svg>
    <p class="sum">
      "{@liquid.belly} in the belly + {@liquid.neck} in the neck + {@liquid.head} in the head = "
      <strong>"{@liquid.belly + @liquid.neck + @liquid.head} units"</strong>
    </p>
    <ol>
      <Step title="Evaporate" is_on={@bird.evaporation(play.flock.air_around(member)) > 1.0}>
        "Water leaves the felt, and takes heat from the head."
      </Step>
      <Step title="Climb" is_on={@bird.is_climbing()}>
        "The colder vapor pushes less, so liquid rises."
      </Step>
      <Step title="Sip" is_on={@is_drinking}>"The bird tips, and its beak reaches the water."</Step>
      <Step title="Drain" is_on={@is_uncovered}>
        "The neck's lower end lifts out of the pool, and it empties."
      </Step>
    </ol>
  </div>
}

view Step(title: Str, is_on: Bool, children: view()) {
  <li class.lit={is_on}><strong>{title}</strong>children()</li>
}
