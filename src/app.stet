// The game as the player sees it, and what they can do to it. It knows nothing about the screen.
import ./butts { Improvement, PurchaseRefusal }
import ./cableway { StringingRefusal }
import ./cargo { Cargo }
import ./clearing { ClearingRefusal }
import ./clock
import ./hill { Direction, Place }
import ./rules { Rule }
import ./seasons { Season }
import ./village { Report, Village, YearReport }

// At each beat of the timer, `minutes` pass in the village.
pub table Speed | title: Str | beat: Duration | minutes: u8 {
  slow          | "½×"       | 300ms          | 1
  usual         | "1×"       | 150ms          | 1
  fast          | "3×"       | 50ms           | 1
  fastest       | "12×"      | 50ms           | 4
}

// The opening page is the basics, when they're shown before the game has begun.
pub type HelpPage = opening | basics | seasons

// The village only runs, and keys only act on it, while the mode is `playing`.
pub type Mode = playing | help(HelpPage) | asking_to_quit

// What a key did, or why it did nothing.
pub type Reply =
  | no_selection
  | strung(from: Place, to: Place)
  | not_strung(StringingRefusal)
  | took_down(title: Text, meters: Int)
  | cleared(title: Text)
  | not_cleared(ClearingRefusal)
  | changed_rule(Cargo, Rule)
  | shared_rules
  | enlarged(Place, capacity: Int, price: Int)
  | wrapped(Place, price: Int)
  | not_sold(PurchaseRefusal)

// What the passing of time has to tell the player.
pub type News =
  | day_ended(number: Int, Report, homes: Int)
  | year_ended(YearReport)
  | season_coming(Season)

pub data App {
  village: Village,
  speed: Speed = :usual,
  is_paused: Bool = false,
  mode: Mode = :help(:opening),

  // How much longer the village waits for the player to settle on a rule.
  held_for: Duration = 0s,

  cursor: Place = :bakery,

  // The first end of a loop that's being strung.
  tied_at: Place? = none,

  // The position of the selected loop. After one is taken down, it's none until another is chosen.
  selected: Size? = 0,

  reply: Reply? = none,
  news: News? = none,
}

pub fn App.new(seed: Int) -> App { App { village: Village.new(seed) } }

pub fn App.is_clock_stopped(self) -> Bool { @is_paused or @mode is not :playing }

pub fn App.beat(edit self) {
  if @held_for > 0s {
    @held_for -= @speed.beat
    return
  }

  for _ in 0..@speed.minutes {
    @village.pass_minute()
    if news_of(@village) is some(news) { (@news, @reply) = (news, none) }
  }
}

// The news that this minute brings, if any.
fn news_of(village: Village) -> News? {
  if village.is_new_year() { return :year_ended(try village.last_year) }
  if village.now % clock.day == 0 {
    return :day_ended(village.day_number() - 1, try village.yesterday, village.households.size)
  }

  :season_coming(try seasons.announced_at(village.now))
}

pub fn App.change_speed(edit self, steps: Int) {
  @speed = Speed.all.get(Int(@speed) + steps) else @speed
}

// Moving to a place selects a loop there, and best of all one that comes up to it.
pub fn App.move_cursor(edit self, direction: Direction) {
  place = hill.neighbor(@cursor, direction) else return
  @cursor = place
  if @tied_at is not none { return }
  loops = @village.cableway.loops
  found =
    loops.find_where(rope => rope.top == place) else loops.find_where(rope => rope.bottom == place)
  if found is some(line) { @selected = line }
}

// With none selected, a step forward selects the oldest loop, and a step back the newest.
pub fn App.select_next(edit self, steps: Int) {
  count = @village.cableway.loops.size
  if count == 0 { return }
  line: Int = @selected else if steps > 0 { -1 } else { count }
  @selected = (line + steps).floor_mod(count)
}

// The loop that a key acts on. If there's none, it tells the player.
fn App.line_to_change(edit self) -> Size? {
  if @selected is none { @reply = :no_selection }
  @selected
}

// Ties the first end of a new loop at the cursor, or else the second. Tying both at one place
// cancels.
pub fn App.tie(edit self) {
  from = @tied_at else {
    @tied_at = @cursor
    return
  }

  if from != @cursor {
    @village.cableway.string(from, @cursor) catch refusal {
      @reply = :not_strung(refusal)
      return
    }

    @selected = @village.cableway.loops.size - 1
    @reply = :strung(from, @cursor)
  }

  @tied_at = none
}

pub fn App.take_down(edit self) {
  line = @line_to_change() else return
  rope = @village.cableway.loops[line]
  @reply = :took_down(rope.title(), rope.length)
  @village.cableway.take_down(line)
  @selected = none
}

pub fn App.clear_stall(edit self) {
  line = @line_to_change() else return
  clearing.clear_stall(edit @village.cableway, line) catch refusal {
    @reply = :not_cleared(refusal)
    return
  }

  @reply = :cleared(@village.cableway.loops[line].title())
}

// The village waits a moment, or stepping past "always" would empty a butt on the way to another
// rule.
pub fn App.step_rule(edit self, cargo: Cargo) {
  line = @line_to_change() else return
  @held_for = 900ms
  var rules = copy @village.cableway.loops[line].rules
  rules.step(cargo)
  @village.cableway.set_rules(line, rules)
  @reply = :changed_rule(cargo, rules.on(cargo))
}

// Gives every loop the selected loop's rules.
pub fn App.share_rules(edit self) {
  line = @line_to_change() else return
  rules = copy @village.cableway.loops[line].rules
  for other in 0..@village.cableway.loops.size { @village.cableway.set_rules(other, rules) }
  @reply = :shared_rules
}

pub fn App.improve_butt(edit self, improvement: Improvement) {
  price = @village.cableway.improve_butt(@cursor, improvement) catch refusal {
    @reply = :not_sold(refusal)
    return
  }

  @reply = match improvement {
    :enlarge => :enlarged(@cursor, @village.cableway.butts.capacity(@cursor), price)
    :wrap => :wrapped(@cursor, price)
  }
}
