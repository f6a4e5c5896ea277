// The game as the player sees it, and what they can do to it. It knows nothing about the screen.
import ./village { Village }

// At each beat of the timer, `minutes` pass in the village.
pub table Speed | title: Str | beat: Duration | minutes: u8 {
  slow          | "½×"       | 300ms          | 1
  usual         | "1×"       | 150ms          | 1
  fast          | "3×"       | 50ms           | 1
  fastest       | "12×"      | 50ms           | 4
}

pub data App { village: Village, speed: Speed = :usual, is_paused: Bool = false }

pub fn App.new(seed: Int) -> App { App { village: Village.new(seed) } }

pub fn App.beat(edit self) {
  for _ in 0..@speed.minutes { @village.pass_minute() }
}

pub fn App.change_speed(edit self, steps: Int) {
  @speed = Speed.all.get(Int(@speed) + steps) else @speed
}
