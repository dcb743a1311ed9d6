// Whole voyages, played by typing commands as a crew would.
import ./building { Plan, Room, Thickness }
import ./chamber { Goal, meter, Shares }
import ./command { Question }
import ./look
import ./motion { Course }
import ./questions
import ./shell { Flow, GoalOrder, Percent, PumpOrder }

// ## Helpers: orders and questions

const ann = Boarding { name: "ann", ticket: 1 }

fn obey_ann(edit state: State, order: Order) {
  if state.crew.members.is_empty() { state.crew = state.crew.mustered([ann]) }
  obey(edit state, "ann", order)
}

fn order_of(line: Str) -> Order {
  :order(order) = (command.parse(line) catch _ { panic("a command") }) else panic("an order")
  order
}

// Gives ann's order, and ignores a refusal as a player would.
fn type_in(edit state: State, line: Str) {
  obey_ann(edit state, order_of(line)) catch _ {}
}

// What ann reads after she types an order. One that's refused has to leave the game as it was.
fn reply_to(edit state: State, line: Str) -> Text {
  before = copy state
  obey_ann(edit state, order_of(line)) catch reason {
    expect state.nautilus == before.nautilus and state.log_end == before.log_end
    return reason.advice
  }

  state.log_from(before.log_end).join("\n")
}

// The words of this chamber's row in the answer to trim.
fn trim_row(state: State, number: Int) -> Text {
  lines = questions.answer(state, [], :trim).lines().map(line => line.words().list().join(" "))
  lines.first_where(line => line.starts_with("{number} ")) else panic("the chamber has a row")
}

// ## Helpers: time

const nobody = Hands { hunters: 0 }
const ann_building = Hands { hunters: 0, builders: ["ann"] }

// Lets one second pass, and returns the entries that it wrote.
fn news_of_second(edit state: State, hands: Hands = nobody, luck: Size = 0) -> List<Text> {
  first = state.log_end
  tick(edit state, hands, luck)
  state.log_from(first)
}

fn let_pass(edit state: State, seconds: Int, hands: Hands = nobody) {
  for _ in 0..seconds { tick(edit state, hands, 0) }
}

// Returns the entries of the last second that passed.
fn let_pass_until(edit state: State, hands: Hands, is_done: fn(State) -> Bool) -> List<Text> {
  var news = List<Text>()
  while not is_done(state) { news = news_of_second(edit state, hands) }

  news
}

// Lets time pass until an entry begins with "Chamber", and returns it.
fn next_chamber_news(edit state: State) -> Text {
  for _ in 0..1_000 {
    news = news_of_second(edit state, state.crew.hands())
    if news.first_where(entry => entry.starts_with("Chamber")) is some(entry) { return entry }
  }

  panic("no news of a chamber")
}

// The warnings of the second in which a chamber is sealed, if ann gives these orders first.
fn warnings_at_seal(lines: [Str]) -> List<Text> {
  var state = State()
  for line in lines { type_in(edit state, line) }
  news = let_pass_until(edit state, state.crew.hands(), now => now.nautilus.site is none)
  expect news[1].starts_with("Chamber 8 is sealed")
  news.filter(entry => entry.contains("!!"))
}

// ## Helpers: ways to play

// Plays alone, with a turn every five seconds, until the voyage ends or two hours have passed.
fn play(take_turn: fn(edit State)) -> State {
  var state = State()
  while state.nautilus.fate is :alive and state.nautilus.age < 7_200 {
    take_turn(edit state)
    let_pass(edit state, 5, ann_building)
  }

  state
}

// Pumps the newest wet chamber, until the shell is a little lighter than water.
fn tend_pumps(edit state: State) {
  animal = state.nautilus
  index = animal.shell.chambers.find_last_where(chamber => chamber.liquid > 0) else return
  type_in(edit state, "pump {index + 1} {if animal.drift() > -meter / 2 { 6 } else { 0 }}")
}

// Dives for food, and comes up to build and to pump.
fn careful_turn(edit state: State, plan: Plan) {
  tend_pumps(edit state)
  animal = state.nautilus
  if animal.drift() > meter or animal.site is not none or animal.shell.is_full_size() {
    return type_in(edit state, "steer 0")
  }

  // Each meter of the way up burns up to one food.
  cost = building.cost(plan.shape_after(animal.shell.newest().radius))
  if animal.food < cost + animal.depth / meter + 150 {
    type_in(edit state, "steer 200")
  } else {
    type_in(edit state, "steer 0")
    if animal.drift() <= 0 and animal.depth < 50 * meter {
      type_in(edit state, "build {plan.room.name} {plan.thickness.name}")
    }
  }
}

// Lives at one depth, and builds whenever the shell floats.
fn settled_turn(edit state: State, depth: Int, wall: Str) {
  tend_pumps(edit state)
  type_in(edit state, "steer {if state.nautilus.shell.chambers.size < 11 { 200 } else { depth }}")
  if state.nautilus.drift() <= 0 { type_in(edit state, "build roomy {wall}") }
}

fn advised_turn(edit state: State) {
  type_in(edit state, "steer 200")
  type_in(edit state, "balance {state.nautilus.shell.chambers.size}")
  if state.nautilus.shell.shares_in_use() == 0 { type_in(edit state, "build roomy medium") }
}

// ## Helpers: games to begin from

// Chamber 8 has just been sealed.
fn sealed() -> State {
  var state = State()
  for line in ["steer 50", "build roomy medium"] { type_in(edit state, line) }
  expect next_chamber_news(edit state).starts_with("Chamber 8 is sealed")
  state
}

fn balanced() -> State {
  var state = sealed()
  type_in(edit state, "balance 8")
  _ = next_chamber_news(edit state)
  state
}

// Chamber 8 has been balanced, and then pumped dry.
fn too_light() -> State {
  var state = balanced()
  type_in(edit state, "pump 8")
  expect next_chamber_news(edit state) == "Chamber 8 is now 0% full, and its shares are free."
  state
}

// Chamber 8 has been balanced, and the nautilus taken to this depth. Its limit is 460 m.
fn balanced_at(meters: Int) -> State {
  var state = balanced()
  type_in(edit state, "steer {meters}")
  _ = let_pass_until(edit state, state.crew.hands(), now => now.nautilus.depth == meters * meter)
  state
}

// The shell is full size, and its last chamber has been pumped to the 15% that trim showed.
fn nearly_grown() -> State {
  var state = State()
  while not state.nautilus.shell.is_full_size() {
    advised_turn(edit state)
    let_pass(edit state, 1, state.crew.hands())
  }

  expect trim_row(state, 21).starts_with("21 8 15% ")
  for line in ["pump 21 15%", "steer 0"] { type_in(edit state, line) }
  expect next_chamber_news(edit state) == "Chamber 21 is now 15% full, and its shares are free."
  state
}

// ## Whole voyages

test "a careful player can raise an adult on any plan" {
  set_time_limit(120s)
  plan = Plan { room: each(Room.all), thickness: each(Thickness.all) }
  state = play(state => careful_turn(edit state, plan))
  expect state.nautilus.fate is :grown_up
  expect state.nautilus.shell.chambers[7..].all(chamber => chamber.builders == ["ann"])
  expect state.log_from(0).last() is some(news) and news.contains("It's grown up")
  expect look.of(state.nautilus).starts_with("Nautilus 1 grew up")
  expect state.log_from(state.log_end - 3).any(entry => entry.starts_with("Cutaway"))
}

test "stronger walls pay for themselves in deeper food" {
  shallow = play(state => settled_turn(edit state, 200, "thin")).nautilus
  deep = play(state => settled_turn(edit state, 400, "medium")).nautilus
  expect shallow.fate is :grown_up and deep.fate is :grown_up
  expect deep.age < shallow.age
}

test "a lone player who follows the advice to balance each new chamber raises an adult" {
  state = play(state => advised_turn(edit state))
  expect state.nautilus.fate is :grown_up and state.nautilus.age < 3_600
}

test "a player who builds and never pumps is warned, and then crushed" {
  wall = each(Thickness.all)
  state = play(state => type_in(edit state, "build snug {wall.name}"))
  expect state.nautilus.fate is :crushed
  log = state.log_from(0)
  expect log.count(entry => entry.starts_with("!! WARNING")) >= 6
  expect log[log.size - 1].contains("the shell implodes")
}

// ## The log

test "the readings come every 10 seconds, and a feast every 90" {
  var state = State(), readings = List<Int>(), feasts = List<Int>()
  for second in 1..=220 {
    news = news_of_second(edit state, luck: 12)
    if news.any(entry => entry.contains("] depth 50 m of 750 m")) { readings.push(second) }
    if news.has("We smell a feast at 120 m, worth 240 food, for 60 s more.") { feasts.push(second) }
  }

  expect readings == List.filled_by(22, index => 10 * (index + 1))
  expect feasts == [30, 120, 210]
}

test "look shows a feast's scent, and the log says when it fades" {
  var state = State()
  let_pass(edit state, 29)
  _ = news_of_second(edit state, luck: 13)
  expect questions.answer(state, [], :look)
    .ends_with("\n  Scent   a feast at 130 m, worth 240 food, for 60 s more")

  let_pass(edit state, 59)
  news = news_of_second(edit state)
  expect news.size == 2 and news[0] == "The scent fades. Someone else got the feast."
  expect news[1].starts_with("[1:30] depth 50 m")
}

test "a sealed chamber brings the cutaway, the news and the readings, in that order" {
  var state = State()
  type_in(edit state, "build snug thin")
  let_pass(edit state, 14, ann_building)
  news = news_of_second(edit state, ann_building)
  expect news.size == 3 and news[0].starts_with("Cutaway of nautilus 1, with 8 chambers")
  expect news[1]
    == "Chamber 8 is sealed, full of liquid. Type balance 8, or trim to see the choices."
  expect news[2].starts_with("[0:15] depth 50 m")
}

test "steering is warned of only if it's past the limit, and is obeyed either way" {
  var state = State()
  for line in ["steer 750", "steer off", "steer 751"] { type_in(edit state, line) }
  expect state.log_from(0) == [
    "ann steers for 750 m.",
    "ann stops the jet.",
    "ann steers for 751 m.\n!! WARNING: that's past the 750 m that the shell can bear.",
  ]
  expect state.nautilus.course == :hold(751 * meter)
}

test "a seal warns of a course past the new limit, even one that was past the old" {
  target = each(281, 400, 900)
  expect warnings_at_seal(["steer {target}", "build snug thin"])
    == ["!! WARNING: we're steering for {target} m, past the 280 m that the shell can bear."]
}

test "a seal doesn't warn of a course at the limit, or with the jet off" {
  expect warnings_at_seal(["build snug thin"]) == []
  expect warnings_at_seal(["steer 400", each("steer 280", "steer off"), "build snug thin"]) == []
}

test "a seal that leaves the limit as it was doesn't warn of the course again" {
  var state = balanced()
  _ = let_pass_until(edit state, state.crew.hands(), now => now.nautilus.food >= 400)
  for line in ["steer 900", "build roomy {each("medium", "thick")}"] { type_in(edit state, line) }

  first = state.log_end
  expect next_chamber_news(edit state).starts_with("Chamber 9 is sealed")
  expect state.nautilus.shell.limit() == 460 * meter
  expect not state.log_from(first).any(entry => entry.contains("!!"))
}

test "once a voyage is over, only talking and hatching are left" {
  var state = play(state => type_in(edit state, "steer 900"))
  end = state.log_end
  for line in ["hunt", "build", "build snug thin", "scrap", "steer 0", "pump 7", "flood 1"] {
    type_in(edit state, line)
  }

  for goal in Goal.all {
    expect reply_to(edit state, "{goal.name} 7") == Refusal.life_is_over.advice
  }

  expect news_of_second(edit state) == [] and state.log_end == end
  type_in(edit state, "say oops")
  expect state.log_from(end) == ["<ann> oops"]
}

test "past lists the last 20 voyages, and still shows the cutaway of an earlier one" {
  var state = State()
  expect questions.answer(state, [], :past) == "This is the first voyage."
  for _ in 0..21 {
    type_in(edit state, "steer 900")
    _ = let_pass_until(edit state, state.crew.hands(), now => now.nautilus.fate is not :alive)
    type_in(edit state, "hatch")
  }

  expect questions.answer(state, [], :past).lines().map(line => "{line.cut_text(" at ").0}")
    == List.filled_by(20, row => "Nautilus {row + 2} imploded")
  expect questions.answer(state, [], :past_shell(1)).starts_with("Cutaway of nautilus 1, with 7")
}

test "each warning is in the log by the end of its own second" {
  var state = State(), warned = List<Int>()
  type_in(edit state, "steer 900")
  while state.nautilus.fate is :alive {
    news = news_of_second(edit state, Hands { hunters: 1 })
    left = 750 - state.nautilus.depth / meter
    warning = "!! WARNING: chamber 1 bears only 750 m. That's {left} m below us."
    if news.has(warning) { warned.push(left) }
  }

  expect warned == [60, 48, 40, 28, 20, 8, 0]
}

// ## Balancing and leveling

test "balance empties a new chamber until the nautilus weighs just what water does" {
  var state = sealed()
  expect reply_to(edit state, "balance 8") == "ann sets 6 shares to balancing with chamber 8."
  expect look.of(state.nautilus)
    .contains("0 of 6 shares free, 6 balancing with chamber 8 (100% full)")
  expect next_chamber_news(edit state)
    == "Chamber 8 stops at 15% full: balanced, tilt 5 deg nose up."
  expect state.nautilus.shell.weight() == 0 and state.nautilus.shell.shares_in_use() == 0
  expect reply_to(edit state, "balance 8") == Refusal.already_balanced.advice
}

test "balance floods a chamber if the nautilus is light" {
  var state = too_light()
  type_in(edit state, "balance 1")
  expect next_chamber_news(edit state)
    == "Chamber 1 stops at 60% full: balanced, tilt 1 deg nose down."
}

test "a balance that would move nothing is refused, and the chamber keeps its order" {
  var state = State()
  type_in(edit state, "flood 1 1")
  expect reply_to(edit state, "balance 1") == Refusal.no_liquid_left.advice
  expect reply_to(edit state, "balance 9") == Refusal.no_such_chamber.advice
}

test "a chamber has one order, and the latest stands" {
  var state = sealed()
  type_in(edit state, "pump 8")
  expect reply_to(edit state, "balance 8 1") == "ann sets 1 share to balancing with chamber 8."
  expect reply_to(edit state, "balance 7 6") == Refusal.pumps_busy.advice
  stop = each("balance 8 0", "pump 8 0")
  expect reply_to(edit state, stop) == "ann stops the pump in chamber 8."
  expect state.nautilus.shell.shares_in_use() == 0

  for line in ["balance 8", "pump 8 90%"] { type_in(edit state, line) }
  expect next_chamber_news(edit state) == "Chamber 8 is now 90% full, and its shares are free."
}

test "balance allows for another pump" {
  var state = sealed()
  for line in ["pump 7 3", "balance 8 3"] { type_in(edit state, line) }
  expect next_chamber_news(edit state) == "Chamber 7 is now 0% full, and its shares are free."
  expect next_chamber_news(edit state)
    == "Chamber 8 stops at 25% full: balanced, tilt 5 deg nose up."
}

test "balance turns round when a chamber is sealed, and ends when it can do no more" {
  var state = State()
  for line in ["steer 50", "pump 7"] { type_in(edit state, line) }
  _ = next_chamber_news(edit state)
  type_in(edit state, "build roomy medium")
  let_pass(edit state, 20, state.crew.hands())
  type_in(edit state, "balance 7 1")
  expect next_chamber_news(edit state).starts_with("Chamber 8 is sealed")
  expect state.nautilus.shell.chambers[6].liquid == 5 * 2_531
  expect next_chamber_news(edit state)
    == "Chamber 7 stops at 0% full: pulls down at 5.2 m/s, tilt 19 deg nose up."
}

test "an order that ends as a chamber is sealed gives the pull and tilt after the seal" {
  var state = State()
  type_in(edit state, "build roomy medium")
  let_pass(edit state, 24, state.crew.hands())
  type_in(edit state, "balance 7")
  expect next_chamber_news(edit state)
    == "Chamber 7 stops at 13% full: pulls down at 5.9 m/s, tilt 21 deg nose up."
}

test "level floods a chamber in front until it's full, if the nose is still up" {
  var state = balanced()
  expect reply_to(edit state, "level 1") == "ann sets 6 shares to leveling with chamber 1."
  expect look.of(state.nautilus).contains("6 leveling with chamber 1 (0% full)")
  expect next_chamber_news(edit state)
    == "Chamber 1 stops at 100% full: pulls down at 1.6 m/s, tilt 1 deg nose up."
  expect reply_to(edit state, "level 1") == Refusal.no_room_left.advice
}

test "level stops when the weight is even fore and aft" {
  var state = too_light()
  type_in(edit state, "level 2")
  expect next_chamber_news(edit state)
    == "Chamber 2 stops at 42% full: pulls up at 0.1 m/s, tilt 0 deg."
  expect reply_to(edit state, "level 2") == Refusal.already_level.advice
}

test "a chamber at 12 o'clock can't level, but its pump can be stopped" {
  var state = State()
  type_in(edit state, "flood 3")
  expect reply_to(edit state, "level 3") == Refusal.cannot_level.advice
  expect reply_to(edit state, "level 3 0") == "ann stops the pump in chamber 3."
}

test "level ends once a seal has moved its chamber to 12 o'clock" {
  var state = State()
  for line in ["steer 50", "build roomy medium", "flood 1"] { type_in(edit state, line) }
  let_pass(edit state, 24, state.crew.hands())
  expect reply_to(edit state, "level 4 1") == "ann sets 1 share to leveling with chamber 4."
  expect next_chamber_news(edit state).starts_with("Chamber 8 is sealed")
  expect news_of_second(edit state)[0].starts_with("Chamber 4 stops at 2% full")
  expect state.nautilus.shell.chambers[3].liquid == 2_531
}

test "level needs shares that are free" {
  var state = sealed()
  for line in ["pump 7 3", "balance 8 3"] { type_in(edit state, line) }
  expect reply_to(edit state, "level 1") == Refusal.pumps_busy.advice
}

test "within 60 m of the limit, level may empty a chamber but not flood one" {
  var state = balanced_at(each(400, 420))
  expect reply_to(edit state, "level 1") == Refusal.too_deep_to_level.advice
  expect reply_to(edit state, "level 8") == "ann sets 6 shares to leveling with chamber 8."
  expect next_chamber_news(edit state).starts_with("Chamber 8 stops at 0% full")
  expect reply_to(edit state, "balance 1") == "ann sets 6 shares to balancing with chamber 1."
  expect next_chamber_news(edit state).starts_with("Chamber 1 stops at 60% full: balanced")
}

test "a level that's flooding ends in the second that comes within 60 m of the limit" {
  var state = balanced_at(399)
  type_in(edit state, "level 1 1")
  let_pass(edit state, 1)
  liquid = state.nautilus.shell.chambers[0].liquid

  type_in(edit state, "steer 400")
  news = news_of_second(edit state)
  expect news[0].starts_with("Chamber 1 stops at 4% full") and news[1].starts_with("!! WARNING")
  expect state.nautilus.shell.chambers[0].liquid == liquid
  expect state.nautilus.shell.shares_in_use() == 0
}

test "trim shows where an order will stop, and when, whatever other pumps are set" {
  var state = sealed()
  row = trim_row(state, 8)
  expect row == "8 8 15% 34 s balanced 5 up 0% 40 s up 1.0 2 up"
  type_in(edit state, "pump 7")
  expect trim_row(state, 8) == row

  expect trim_row(too_light(), 1).starts_with("1 3 60% 3 s balanced 1 down ")
  expect trim_row(balanced(), 1) == "1 3 - 100% 5 s down 1.6 1 up"
}

test "within 60 m of the limit, trim has a dash for a level that would flood" {
  state = balanced_at(420)
  expect trim_row(state, 1) == "1 3 - -"
  expect trim_row(state, 8) == "8 8 - 0% 9 s up 1.0 2 up"
}

test "all through a voyage, trim shows the ten newest chambers within 80 columns" {
  plan = each(Plan { room: :snug, thickness: :thin }, Plan { room: :vast, thickness: :thick })
  state = play(state => {
    careful_turn(edit state, plan)
    lines = questions.answer(state, [], :trim).lines()
    count = state.nautilus.shell.chambers.size
    expect lines.all(line => line.size <= 80)
    expect lines[3..].map(line => line.words().first()?.to_int())
      == List.filled_by(min(count, 10), row => some(max(count - 10, 0) + row + 1))
  })

  expect questions.answer(state, [], :trim) == questions.answer(state, [], :plans)
}

test "a full-size shell that's a little heavier than water is too heavy, until balance wins" {
  var state = nearly_grown()
  let_pass(edit state, 200)
  expect state.nautilus.fate is :alive and state.nautilus.depth == 0
  expect look.of(state.nautilus).contains("30 mg heavier than water: too heavy\n")
  expect trim_row(state, 21).starts_with("21 8 15% 1 s balanced ")
  type_in(edit state, "balance 21")
  expect next_chamber_news(edit state).starts_with("Chamber 21 stops at 15% full: balanced")
  expect state.nautilus.fate is :grown_up
}

test "trim and the log say too heavy if a balance leaves a full-size shell just short" {
  var state = nearly_grown()
  for line in ["flood 21 17%", "pump 12 1%"] {
    type_in(edit state, line)
    _ = let_pass_until(edit state, nobody, now => now.nautilus.shell.shares_in_use() == 0)
  }

  expect trim_row(state, 12).starts_with("12 5 0% 1 s too heavy ")
  expect questions.answer(state, [], :trim).lines().all(line => line.size <= 80)
  type_in(edit state, "balance 12")
  expect next_chamber_news(edit state).starts_with("Chamber 12 stops at 0% full: too heavy, tilt")
}

test "a smaller shell that's a little heavier than water is balanced" {
  expect look.of(State().nautilus).contains("  0 mg heavier than water: balanced\n")
}

// ## The crew

test "time needs a crew, and in danger it waits for their first 20 seconds" {
  var state = State()
  pass_second(edit state, 0)
  expect state.nautilus.age == 0
  muster(edit state, [ann])
  pass_second(edit state, 0)
  expect state.nautilus.age == 1

  type_in(edit state, "steer 690")
  for _ in 1..200 { pass_second(edit state, 0) }
  muster(edit state, [Boarding { ..ann, ticket: 2 }])
  for _ in 0..20 { pass_second(edit state, 0) }
  expect state.nautilus.age == 200
  pass_second(edit state, 0)
  expect state.nautilus.age == 201
}

test "a player keeps their job as others come and go, but boards again as a hunter" {
  var state = State()
  muster(edit state, [ann])
  type_in(edit state, "build snug thin")
  muster(edit state, [ann, Boarding { name: "bo", ticket: 2 }])
  expect state.crew.hands() == Hands { hunters: 1, builders: ["ann"] }

  first = state.log_end
  muster(edit state, [Boarding { ..ann, ticket: 3 }])
  expect state.crew.hands() == Hands { hunters: 1 }
  expect state.log_from(first) == ["ann leaves.", "bo leaves.", "ann comes aboard."]
}

// ## Any voyage

type Sailor = ann | bo | cy
type Seconds = Int where 1 <= it <= 60
type Index = Int where 0 <= it <= 9

type Step =
  | begin(Plan)
  | scrap
  | steer(Course)
  | pump(Index, Flow, Shares?, Percent)
  | goal(Index, Goal, Shares?)
  | hatch
  | work(Seconds, builders: List<Sailor>, luck: u16)

type Steps = List<Step> where it.size <= 40

// Who built what, worked out from the orders that were given and the seconds that were worked.
data Ledger { work_left: Int = 0, names: List<Text> = [] }

fn Ledger.work(edit self, builders: [Name]) {
  if @work_left <= 0 { return }
  @work_left -= builders.size
  for name in builders { @names.push_unique(name) }
}

// A panic in a second would stop the game's time for good, since every later one would meet it too.
test "on any voyage, time goes on, questions are answered, and the log names the builders" (
  steps: Steps,
) {
  set_time_limit(120s)
  var state = State(), ledger = Ledger {}
  for step in steps {
    order: Order = match step {
      :begin(plan) => :begin_chamber(plan)
      :scrap => :scrap
      :steer(course) => :steer(course)
      :pump(index, flow, shares, percent) => :pump(PumpOrder { index, flow, shares, percent })
      :goal(index, goal, shares) => :goal(GoalOrder { index, goal, shares })
      :hatch => :hatch
      :work(seconds, sailors, luck) => {
        builders: List<Name> = Sailor.all.filter(it => sailors.has(it)).map(it => Name(it.name))
        for _ in 0..seconds {
          ledger.work(builders)
          news = news_of_second(edit state, Hands { hunters: 1, builders }, luck)
          if news.any(entry => entry.contains("is sealed, full")) {
            expect ledger.work_left <= 0 and news[0].ends_with("100%  {ledger.names.join(", ")}")
          }
        }

        continue
      }
    }

    obey_ann(edit state, order) catch _ { continue }
    if step is :begin(plan) { ledger = Ledger { work_left: plan.labor() } }
  }

  for question in [Question.look, :cutaway, :log, :plans, :trim, :past, :past_shell(1)] {
    expect not questions.answer(state, [], question).is_empty()
  }
}
