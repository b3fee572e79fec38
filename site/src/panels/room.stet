// The air of the room, and the water in each cup.
import ../play
import ../rules/seats { CupNumber }

pub view Room() {
  <section aria-label="The room">
    <div>
      <label class="slider">
        "Humidity"
        <input
          type="range"
          min="0"
          max="100"
          value={play.flock.humidity}
          on.input={play.set_humidity(value)}
        />
      </label>
      <span class="amount">"{play.flock.humidity}%"</span>
    </div>
    for number in 0..seats.cup_count { <CupLevel number={number}/> }
  </section>
}

view CupLevel(number: CupNumber) {
  live percent = play.flock.cups[number].percent()

  <div>
    <label class="slider">
      {seats.cup_name(number)}
      <input type="range" min="0" max="100" value={@percent} on.input={play.pour(number, value)}/>
    </label>
    <span class="amount">"{@percent}%"</span>
  </div>
}
