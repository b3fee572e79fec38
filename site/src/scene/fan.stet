// A fan that slides along a rail above the table.
import ../gestures
import ../rules/flock { Fan, fan_reach }
import ./frame

const rail_y = 10
const hub_y = 56

pub view CeilingFan(fan: Fan) {
  live is_locked = gestures.is_locked(:fan)

  <path class="rail" d="M 24 {rail_y} H {frame.width - 24}"/>
  <g class="fan" class.on={fan.is_on} transform="translate({fan.x} {hub_y})">
    if fan.is_on {
      for i in -4..=4 {
        reach = i * fan_reach / 5
        <path
          class="wind"
          d="M {i * 7} 44 Q {reach / 3} 150 {reach} 290"
          style.animation-delay="{i * i * 170 + i * 90 - 4000}ms"
        />
      }
    }
    <g class="grip-fan" class.locked={@is_locked} on.pointerdown={gestures.aim_at(:fan)}>
      <title>
        {if @is_locked { "Locked" } else { "Click to switch the fan, or drag it along" }}
      </title>
      <rect class="brass" x="-13" y={rail_y - hub_y - 5} width="26" height="12" rx="4"/>
      <circle class="cage" r="38"/>
      <g class="blades">
        for turn in 0..360 by 90 {
          <path transform="rotate({turn})" d="M 0 0 C -22 -14 -12 -35 4 -33 C 16 -30 10 -12 0 0"/>
        }
      </g>
      <circle class="brass" r="7"/>
    </g>
  </g>
}
