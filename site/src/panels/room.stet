// The air of the room, the fan's place on its rail, and the water in each cup.
import ../play
import ../rules/flock { fan_margin }
import ../rules/seats { CupNumber }

pub view Room() {
  <section aria-label="The room">
    <div>
      <label class="slider">
        "Humidity"
        <input
          type="range"
          min="0"
          max="100"
          disabled={play.is_in_puzzle}
          value={play.flock.humidity}
          on.input={play.set_humidity(value)}
        />
      </label>
      <span class="amount">"{play.flock.humidity}%"</span>
    </div>
    for number in 0..seats.cup_count { <CupLevel number={number}/> }
    <div>
      <label class="slider">
        "Fan position"
        <input
          type="range"
          min={fan_margin}
          max={seats.table_length - fan_margin}
          step="5"
          disabled={not play.can_arrange}
          value={play.flock.fan.x}
          on.input={play.slide_fan(value)}
        />
      </label>
    </div>
  </section>
}

view CupLevel(number: CupNumber) {
  live percent = play.flock.cups[number].percent()

  <div>
    <label class="slider">
      {seats.cup_name(number)}
      <input
        type="range"
        min="0"
        max="100"
        disabled={play.is_in_puzzle}
        value={@percent}
        on.input={play.pour(number, value)}
      />
    </label>
    <span class="amount">"{@percent}%"</span>
  </div>
}
