// One evening backstage. Time passes only when the manager does something.
import random
import ./arena { Direction }
import ./backstage { Backstage }
import ./band { Band }
import ./cast { Cast }

pub const evening = 2h

// The time that the manager takes over one step.
pub const tick = 3s

pub type Action = walk(Direction) | prop_door | close_door | move_urn | wait

pub type Game {
  pub readonly backstage: Backstage,
  pub readonly band: Band,
  pub readonly cast: Cast,
  pub readonly time_left: Duration = evening,
}

pub fn Game.new(seed: Int) -> Game {
  var rng = random.new(seed)
  Game {
    backstage: Backstage.generate(edit rng),
    band: Band.generate(edit rng),
    cast: Cast.generate(edit rng),
  }
}

pub fn Game.is_over(self) -> Bool { @time_left <= 0s }

// Does what the manager asks, and lets the time for it pass. An action that's refused takes no
// time.
pub fn Game.act(edit self, action: Action) {
  require not @is_over()

  match action {
    :walk(direction) => @backstage.walk(direction)
    :prop_door => @backstage.toggle_door(:propped)
    :close_door => @backstage.toggle_door(:closed)
    :move_urn => @backstage.toggle_urn()
    :wait => {}
  }

  is_hauling = action is :walk(_) and @backstage.urn is :carried
  @pass(if is_hauling { tick * 2 } else { tick })
}

fn Game.pass(edit self, time: Duration) {
  until = @time_left - time
  while @time_left > until and not @is_over() { @time_left -= tick }
}
