// Runs generated commands through the broker, and checks NOTES.md's rules using only the lines that
// clients are sent. The model knows nothing of chains: it tries every assignment.
import sim
import tasks
import server/listener
import server/scenarios { checkpoint, close, wait, write_bytes, write_bytes_until }
import ./channels { AckTime }
import ./clients { as_read, connect, receive, send, staff }
import ./goodbye
import ./release
import ./session

type Person = ann | bob | cat | dan
type Place = north | south | belt | hoist
type Skills = gas | fire | gas_fire | fire_shaft | gas_shaft
type Limit = Int where 1 <= it <= 3

type Number = Int where 1 <= it <= 3

type Action =
  | duty(Limit, Skills)
  | take_break
  | stay
  | listen(Place)
  | unlisten(Place)
  | post(Place)
  | open(Place)
  | ack(Place, Number)
  | take_channel(Place)
  | reconnect
  | wait_a_second

table need(place: Place) -> Str {
  :north or :south => "gas"
  :belt            => "fire"
  :hoist           => "shaft"
}

table ack_time(place: Place) -> AckTime? {
  :south          => none
  :north or :belt => 2s
  :hoist          => 3s
}

data Alarm { place: Place, number: Int, line: Text }
data Shift { limit: Int, skills: Skills }

data Model {
  shifts: Map<Person, Shift> = Map(),
  wants_break: List<Person> = [],  // Whether they asked or are overdue.
  asked: Set<Person> = Set(),
  listening: Set<(Person, Place)> = Set(),
  watchers: Map<Place, Person> = Map(),  // As announced.
  posts: List<Place> = [],
  open: List<Alarm> = [],
  clocks: Map<Place, Duration> = Map(),  // Those that aren't at zero.
}

fn Model.next_number(self, place: Place) -> Int { @posts.count(one => one == place) + 1 }

fn Model.open_lines(self, place: Place) -> List<Text> {
  @open.filter(alarm => alarm.place == place).map(alarm => alarm.line)
}

fn Model.take_off_duty(edit self, person: Person) {
  @shifts.swap_remove(person)
  @asked.swap_remove(person)
  @wants_break.retain(other => other != person)
}

// The line that's shown while the channel is overdue.
fn Model.overdue(self, place: Place) -> Text? {
  if try @clocks.get(place) < try ack_time(place) { return none }
  oldest = try @open.first_where(alarm => alarm.place == place)
  "overdue {place.name} {oldest.number} {(try @watchers.get(place)).name}"
}

fn Model.end_needless_waits(edit self) {
  late = @watchers.filter_map((place, person) => @overdue(place).map(_ => person))
  @wants_break = @wants_break.filter(person => @asked.has(person) or late.has(person))
}

// Returns the lines that everyone is sent.
fn Model.wait_a_second(edit self) -> List<Text> {
  var lines = List<Text>()
  for place in Place.all {
    officer = @watchers.get(place) else continue
    if @open_lines(place).is_empty() or @overdue(place) is not none { continue }
    @clocks.get_or_insert(place, 0s) += 1s
    lines.push(@overdue(place) else continue)
    @wants_break.push_unique(officer)
  }

  lines
}

// Whether these officers could cover all these channels between them.
fn can_cover(take shifts: Map<Person, Shift>, places: [Place]) -> Bool {
  place = places.first() else return true
  for person, shift in shifts {
    if shift.limit > 0 and shift.skills.name.contains(need(place)) {
      var rest = shifts
      rest[person] = Shift { ..shift, limit: shift.limit - 1 }
      if can_cover(rest, places[1..]) { return true }
    }
  }

  false
}

fn Model.check_coverage(self) {
  for place, person in @watchers {
    shift = @shifts.get(person) else panic("{person} has a channel while off duty")
    expect shift.skills.name.contains(need(place))
    expect @watchers.count((_, other) => other == person) <= shift.limit
  }

  covered = @watchers.keys()
  for place in Place.all {
    if not covered.has(place) { expect not can_cover(@shifts, covered + [place]) }
  }

  // Nobody is kept waiting for a break that they could have.
  for person in @wants_break {
    var others = copy @shifts
    others.swap_remove(person)
    expect not can_cover(others, covered)
  }
}

type Assignment = Map<Place, Person>

fn all_assignments(shifts: Map<Person, Shift>) -> List<Assignment> {
  var all: List<Assignment> = [Map()]
  for place in Place.all {
    for partial in copy all {
      for person, shift in shifts {
        has_room = partial.count((_, other) => other == person) < shift.limit
        if has_room and shift.skills.name.contains(need(place)) {
          var longer = partial
          longer[place] = person
          all.push(longer)
        }
      }
    }
  }

  all
}

// Every assignment that can be reached by covering more, again and again, in the fewest moves.
fn reshuffles(shifts: Map<Person, Shift>, take start: Assignment) -> List<Assignment> {
  start.retain((_, person) => shifts.has(person))
  all = all_assignments(shifts)
  var reached: List<Assignment> = [start], finished = List<Assignment>(), done = 0
  while done < reached.size {
    before = copy reached[done]
    done += 1
    fuller = all.filter(one => one.size > before.size and before.all((place, _) => one.has(place)))
    moves = fuller.map(one => one.count((place, person) => before.get(place) != person))
    if fuller.is_empty() { finished.push(before) }
    for at, one in fuller {
      if moves[at] == moves.min() { reached.push_unique(one) }
    }
  }

  finished
}

data Outcome { shifts: Map<Person, Shift>, watchers: Assignment }

// All that the rules allow the broker to do after an action. A take moves just its own channel.
// Otherwise it restores coverage, and then gives breaks in the order asked.
fn Model.fair_outcomes(self, actor: Person, action: Action) -> List<Outcome> {
  if action is :take_channel(place) {
    var watchers = copy @watchers
    if @refusal_of_take(actor, place) is none { watchers[place] = actor }
    return [Outcome { shifts: @shifts, watchers }]
  }

  var outcomes =
    reshuffles(@shifts, @watchers).map(watchers => Outcome { shifts: @shifts, watchers })
  for person in @wants_break {
    outcomes = outcomes.flat_map(outcome => {
      var others = copy outcome.shifts
      others.swap_remove(person)
      if not can_cover(others, outcome.watchers.keys()) { return [outcome] }
      reshuffles(others, outcome.watchers).map(watchers => Outcome { shifts: others, watchers })
    })
  }

  outcomes
}

fn person_named(word: Str) -> Person { Person.from_name(word) else panic("nobody is {word}") }

// Follows one announcement. Only an officer who has left may leave a channel uncovered.
fn Model.hear(edit self, line: Str, gone: Person?) {
  words = line.words().list()
  place = Place.from_name(words[1]) else panic("no channel in {line}")
  expect words[2].to_int() == @next_number(place)
  before = @watchers.swap_remove(place)
  @clocks.swap_remove(place)
  match words {
    ["covered", _, _, taker] => {
      expect before is none
      @watchers[place] = person_named(taker)
    }
    ["handover", _, _, giver, taker] => {
      expect before == person_named(giver) and giver != taker
      @watchers[place] = person_named(taker)
    }
    ["uncovered", _, _] => { expect before is not none and before == gone }
    else => panic("{line} isn't an announcement")
  }
}

fn Broker.drain(edit self, person: Person) -> List<Text> {
  var tx = Tx.for_test()
  as_read(@take_output(edit tx, Name(person.name)).lines)
}

fn Broker.say(edit self, person: Person, line: Str) {
  var tx = Tx.for_test()
  @run(edit tx, Name(person.name), command.parse(line))
}

fn Broker.wait_a_second(edit self) {
  var tx = Tx.for_test()
  for _ in 0..20 {
    _ = tasks.sleep(50ms)
    @run_clocks(edit tx)
  }
}

// Has the person connect, and checks that they're shown what everyone else has been told.
fn Broker.greet(edit self, person: Person, model: Model) {
  var tx = Tx.for_test()
  expect @connect(edit tx, Name(person.name))
  expect @drain(person) == Place.all.flat_map(place => model.board(place))[..] + ["ok hello"]
}

fn Model.board(self, place: Place) -> List<Text> {
  watcher = @watchers.get(place) else return ["uncovered {place.name} {@next_number(place)}"]
  covered = "covered {place.name} {@next_number(place)} {watcher.name}"
  [covered, @overdue(place) else return [covered]]
}

fn Model.refusal_of_ack(self, person: Person, place: Place, number: Int) -> Refusal? {
  if ack_time(place) is none { return :no_acks }
  if @watchers.get(place) != person { return :not_responsible }
  if number >= @next_number(place) { :no_such_message } else { none }
}

fn Model.refusal_of_take(self, person: Person, place: Place) -> Refusal? {
  shift = @shifts.get(person) else return :not_on_duty
  if @overdue(place) is none { return :not_overdue }
  if @watchers.get(place) == person { return :already_responsible }
  if not shift.skills.name.contains(need(place)) { return :not_qualified }
  if @watchers.count((_, other) => other == person) < shift.limit { none } else { :at_limit }
}

// Opens and closes alarms. Returns each line about them that's due before any handover, with its
// reader.
fn Model.follow_alarms(edit self, person: Person, action: Action) -> List<(Person, Text)> {
  match action {
    :post(place) if ack_time(place) is not none => {
      number = @next_number(place)
      line = "open {place.name} {number} {@watchers.get(place)?.name else "-"} {person.name} alarm"
      @open.push(Alarm { place, number, line })
      []
    }
    :open(place) => @open_lines(place).map(line => (person, line))
    :ack(place, number) if @refusal_of_ack(person, place, number) is none => {
      was_overdue = @overdue(place) is not none
      count = @open.size
      @open.retain(alarm => alarm.place != place or alarm.number > number)
      if @open.size == count { return [] }
      @clocks.swap_remove(place)
      readers = Person.all.filter(reader => was_overdue or @listening.has((reader, place)))
      readers.map(reader => (reader, "acked {place.name} {number} {person.name}"))
    }
    :wait_a_second => @wait_a_second().flat_map(line => Person.all.map(reader => (reader, line)))
    else => []
  }
}

// The open alarms of each channel that the reader has got since `before`.
fn Model.taken_over(self, reader: Person, before: Assignment) -> List<Text> {
  places = Place.all.filter(place => @watchers.get(place) == reader and before.get(place) != reader)
  places.flat_map(place => @open_lines(place))
}

fn act(edit state: Broker, edit model: Model, person: Person, action: Action) {
  is_on_duty = model.shifts.has(person)
  match action {
    :duty(limit, skills) => {
      line = "duty {limit} {skills.name.replace("_", " ")}"
      if is_on_duty {
        expect state.say(person, line) fails :already_on_duty
      } else {
        state.say(person, line)
        model.shifts[person] = Shift { limit, skills }
      }
    }
    :take_break | :stay if not is_on_duty => {
      expect state.say(person, if action is :stay { "stay" } else { "break" }) fails :not_on_duty
    }
    :take_break => {
      state.say(person, "break")
      model.asked.add(person)
      model.wants_break.push_unique(person)
    }
    :stay => {
      state.say(person, "stay")
      model.asked.swap_remove(person)
    }
    :listen(place) => {
      state.say(person, "listen {place.name}")
      model.listening.add((person, place))
    }
    :unlisten(place) => {
      state.say(person, "unlisten {place.name}")
      model.listening.swap_remove((person, place))
    }
    :post(place) => state.say(person, "post {place.name} alarm")
    :open(place) if ack_time(place) is none => {
      expect state.say(person, "open {place.name}") fails :no_acks
    }
    :open(place) => state.say(person, "open {place.name}")
    :ack(place, number) => {
      var refused: Refusal? = none
      state.say(person, "ack {place.name} {number}") catch refusal { refused = refusal }
      expect refused == model.refusal_of_ack(person, place, number)
    }
    :take_channel(place) => {
      var refused: Refusal? = none
      state.say(person, "take {place.name}") catch refusal { refused = refusal }
      expect refused == model.refusal_of_take(person, place)
    }
    :wait_a_second => state.wait_a_second()
    :reconnect => {
      var tx = Tx.for_test()
      state.disconnect(edit tx, Name(person.name))
      model.take_off_duty(person)
      model.listening.retain(((listener, _)) => listener != person)
    }
  }
}

// The messages that a reader should get from someone's action.
fn Model.messages_for(self, reader: Person, sender: Person, action: Action) -> List<Text> {
  :post(place) = action else return []
  is_watcher = @watchers.get(place) == reader
  if not is_watcher and not @listening.has((reader, place)) { return [] }
  mark = if is_watcher { "responsible" } else { "copy" }
  ["message {place.name} {@next_number(place)} {mark} {sender.name} alarm"]
}

// Everyone is connected, and nobody is on duty.
fn full_room() -> Broker {
  var state = Broker(Place.all.map(one => Channel {
    name: Name(one.name),
    needs: Name(need(one)),
    ack_time: ack_time(one),
  }))

  for person in Person.all { state.greet(person, Model {}) }
  state
}

fn is_notice(line: Str) -> Bool { line.cut(' ').0 is "covered" | "handover" | "uncovered" }

fn check_steps(steps: [(Person, Action)]) {
  var state = full_room(), model = Model {}
  for (person, action) in steps {
    act(edit state, edit model, person, action)
    due = model.follow_alarms(person, action)
    model.end_needless_waits()
    gone: Person? = if action is :reconnect { person } else { none }
    fair = model.fair_outcomes(person, action)
    before = copy model.watchers

    var news = List<List<Text>>(), rest = Map<Person, List<Text>>()
    for reader in Person.all {
      if reader == gone { continue }
      var lines = state.drain(reader)
      expect lines.filter(line => line.starts_with("message "))
        == model.messages_for(reader, person, action)
      if lines.has("relieved") {
        expect model.wants_break.has(reader)
        model.take_off_duty(reader)
      }

      lines.retain(line => line.cut(' ').0 is not "message" | "relieved" | "ok")
      news.push(lines.filter(is_notice))
      rest[reader] = lines
    }

    expect news.all(lines => lines == news[0])
    for line in news[0] { model.hear(line, gone) }
    for reader, lines in rest {
      first = due.filter(((to, _)) => to == reader).map(((_, line)) => line)
      expect lines == first + news[0] + model.taken_over(reader, before)
    }

    if action is :post(place) { model.posts.push(place) }
    model.end_needless_waits()
    if gone is not none { state.greet(person, model) }
    model.check_coverage()
    expect fair.has(Outcome { shifts: model.shifts, watchers: model.watchers })
  }
}

test "the rules hold after any commands" (steps: List<(Person, Action)>) { check_steps(steps) }

// Random steps seldom get this far: every channel has an officer and two messages, and time passes
// after about every other step.
test "the rules hold when alarms are open from the start" (steps: [(Person, Action, Bool); 40]) {
  duties: List<(Person, Action)> = [(:ann, :duty(2, :gas_fire)), (:bob, :duty(2, :fire_shaft))]
  posts = Place.all.map(place => (Person.dan, Action.post(place)))
  later = steps.flat_map(((person, action, waits)) => {
    var some_steps: List<(Person, Action)> = [(person, action)]
    if waits { some_steps.push((person, :wait_a_second)) }
    some_steps
  })

  check_steps(duties[..] + posts[..] + posts[..] + later[..])
}

// A take seldom succeeds there either, since most overdue officers are relieved. Here each officer
// has a channel that nobody else can cover, and after every step someone tries to take one.
test "the rules hold when officers take each other's channels" (
  steps: [(Person, Action, Person, Place); 20],
) {
  duties: List<(Person, Action)> = [
    (:ann, :duty(3, :gas_shaft)),
    (:bob, :duty(2, :gas_fire)),
    (:cat, :duty(1, :gas)),
  ]
  posts = Place.all.map(place => (Person.dan, Action.post(place)))
  later = steps.flat_map(((person, action, taker, place)) => {
    [(person, action), (person, Action.wait_a_second), (taker, Action.take_channel(place))]
  })

  check_steps(duties[..] + posts[..] + later[..])
}

type Crew = Int where 0 <= it < 9
type Skill = Int where 0 <= it < 6
type Change = arrive(Limit, Skill, Skill) | arrive_and_ask(Limit, Skill, Skill) | ask | stay | leave

// That model is too slow for more officers. This one tries every waiting break after every change.
test "the same officers are relieved as if every break were always tried" (
  changes: [(Crew, Change); 60],
) {
  mine = List.filled_by(8, at => Channel { name: Name("c{at}"), needs: Name("q{at % 6}") })
  var state = Broker(mine), tx = Tx.for_test()
  var plain = copy state.roster.value, waiting = List<Name>()
  for crew in 0..9 { expect state.connect(edit tx, Name("o{crew}")) }

  for (crew, change) in changes {
    officer = Name("o{crew}")
    requests: List<Command> = match change {
      :arrive(limit, one, other) | :arrive_and_ask(limit, one, other) => {
        duty = command.parse("duty {limit} q{one} q{other}")
        if change is :arrive(_, _, _) { [duty] } else { [duty, :take_break] }
      }
      :ask => [:take_break]
      :stay => [:stay]
      :leave => [:quit]
    }

    for request in requests {
      state.run(edit tx, officer, request) catch _ { continue }
      match request {
        :duty(limit, skills) => {
          expect plain.start_duty(Duty { officer, limit, qualifications: Frozen.of(skills) })
        }
        :take_break => waiting.push_unique(officer)
        :stay => waiting.retain(other => other != officer)
        else => {
          plain.end_duty(officer)
          state.disconnect(edit tx, officer)
          expect state.connect(edit tx, officer)
        }
      }

      for other in waiting { _ = plain.relieve(other) }
      waiting.retain(other => plain.is_on_duty(other))
      expect state.roster.duties == plain.duties and state.roster.plan == plain.plan
    }
  }
}

// Leaves the person's outbox with room for just one more message or notice.
fn Broker.fall_behind(edit self, person: Person) {
  _ = @drain(person)
  var tx = Tx.for_test()
  for _ in 0..4999 {
    @outboxes.tell(edit tx, Name(person.name), Lines.plain("filler\n"))
  }
}

// ann has the belt and listens to bob's hoist, which has an open alarm.
fn room_with_ann_nearly_full() -> Broker {
  var state = full_room()
  state.say(:ann, "duty 1 fire")
  state.say(:bob, "duty 1 shaft")
  state.say(:ann, "listen hoist")
  state.say(:cat, "post hoist stuck")
  state.fall_behind(:ann)
  expect state.roster.is_on_duty("ann")
  state
}

test "replies and `acked` lines don't fill an outbox, or use up its room" {
  var state = room_with_ann_nearly_full(), tx = Tx.for_test()
  for line in ["ping", "status", "recent hoist", "open hoist", "post north leak"] {
    state.say(:ann, line)
  }

  state.refuse(edit tx, "ann", :bad_command)
  state.say(:bob, "ack hoist 1")
  expect state.drain(:ann).last_items(3)
    == ["ok post north 1 -", "error bad-command", "acked hoist 1 bob"]

  for _ in 0..6000 { state.say(:ann, "ping") }
  state.say(:cat, "duty 1 gas")
  expect state.roster.is_on_duty("ann")
}

type LastStraw = announcement | disconnect | hang_up | overdue

test "whatever fills an officer's outbox takes them off duty in the same change" {
  var state = room_with_ann_nearly_full(), tx = Tx.for_test()
  match each(LastStraw.all) {
    :announcement => state.say(:cat, "duty 1 gas")
    :disconnect => state.disconnect(edit tx, "bob")
    :hang_up => { expect state.hang_up(edit tx, "bob") }
    :overdue => for _ in 0..3 { state.wait_a_second() }
  }

  expect state.drain(:dan).last() is some(line) and line.starts_with("uncovered belt ")
  lines = state.drain(:ann)
  expect lines.size == 5001 and lines.last() == "bye too-slow"
}

test "a take that fills its giver's or taker's outbox takes them off duty in the same change" {
  var state = full_room()
  state.say(:ann, "duty 3 gas shaft")
  state.say(:bob, "duty 1 gas")
  state.say(:cat, "post north leak")
  for _ in 0..3 { state.wait_a_second() }
  (slow, last_news) = each((Person.ann, "uncovered hoist 1"), (:bob, "handover north 2 bob ann"))
  state.fall_behind(slow)
  _ = state.drain(:dan)

  state.say(:bob, "take north")
  news = state.drain(:dan)
  expect news.first() == "handover north 2 ann bob" and news.last() == last_news
  expect state.drain(slow).last() == "bye too-slow"
}

type Round = Int where 1 <= it <= 150
type Timed = Place where it is :north | :belt
type Busy = post(Timed) | ack_each(Timed) | read

// dan and ann are sent the same lines, but dan reads them at once, and so is never far behind.
test "a slow listener misses only `acked` lines that a later one replaces, and only if far behind" (
  steps: [(Busy, Round); 12],
) {
  var state = full_room(), all = List<Text>()
  state.say(:bob, "duty 3 gas fire")
  for reader in [Person.ann, :dan] {
    for place in ["north", "belt"] { state.say(reader, "listen {place}") }
    _ = state.drain(reader)
  }

  for (step, count) in steps[..] + [(:read, 1)] {
    match step {
      :post(place) | :ack_each(place) => for _ in 0..count {
        open = copy state.alarms.at(Name(place.name))
        if step is :post(_) { state.say(:cat, "post {place.name} alarm") }
        if step is :ack_each(_) and open.open_count() > 0 {
          state.say(:bob, "ack {place.name} {open.first_open}")
        }

        _ = state.drain(:bob)
        all.append(state.drain(:dan))
      }
      :read => {
        var due = List<Text>(), later = Set<Text>()
        for at, line in reverse all {
          is_replaced = line.words().list() is ["acked", place, ..] and not later.add(place)
          if at < 200 or not is_replaced { due.push(line) }
        }

        expect state.drain(:ann) == due.reversed()
        all.clear()
      }
    }
  }
}

type Posting = live | leftover | released

test "a post that fills a listener's outbox drops them in the same change" {
  var state = full_room(), tx = Tx.for_test()
  state.say(:ann, "listen belt")
  state.say(:bob, "duty 1 fire")
  state.fall_behind(:ann)
  match each(Posting.all) {
    :live => state.say(:cat, "post belt smoke")
    :leftover =>
      state.post_or_wait_unanswered(edit tx, "cat", Post { channel: "belt", text: "smoke" })
    :released => {
      state.fall_behind(:bob)
      state.say(:cat, "post belt smoke")
      _ = state.drain(:bob)
      expect state.release(edit tx, "cat")
    }
  }

  lines = state.drain(:ann)
  expect lines.size == 5001 and lines.last() == "bye too-slow"
}

test "the news that one slow officer was dropped can drop another" {
  var state = full_room()
  for officer in [Person.ann, :bob, :cat] { state.say(officer, "duty 1 fire") }
  for officer in [Person.ann, :bob] { state.fall_behind(officer) }
  _ = state.drain(:dan)
  var tx = Tx.for_test()
  state.outboxes.tell(edit tx, "ann", Lines.plain("filler\n"))
  state.drop_slow_clients(edit tx)
  expect state.drain(:dan) == ["handover belt 1 ann bob", "handover belt 1 bob cat"]
}

test "a client who has been told goodbye can't go on duty or post" {
  var state = full_room()
  state.say(:dan, "listen belt")
  _ = state.drain(:dan)
  if each(true, false) {
    state.say(:ann, "quit")
  } else {
    state.say(:ann, "listen north")
    state.fall_behind(:ann)
    state.say(:cat, "post north leak")
  }

  state.say(:ann, "duty 1 fire")
  state.say(:ann, "post belt smoke")
  var tx = Tx.for_test()
  expect not state.hang_up(edit tx, "ann")
  expect state.drain(:dan).is_empty()
}

const damage_time = 30s

// No input is known to make a change panic. So this takes the belt's feed away for a while, and any
// change that needs it then fails a run-time check partway through.
fn damage(lasting: Duration) {
  _ = tasks.sleep(damage_time)
  feed = shared_state.change(Shared, (state, _) => {
    removed = copy state.feeds.at("belt")
    state.feeds.remove("belt")
    removed
  })

  _ = tasks.sleep(lasting)
  shared_state.change(Shared, (state, _) => state.feeds.put("belt", feed))
}

fn serve_with_damage(lasting: Duration) -> u8 {
  mine = [Channel { name: "north", needs: "gas" }, Channel { name: "belt", needs: "fire" }]
  with Shared = share(mine) {
    expect listener.serve(
      "127.0.0.1",
      scenarios.port,
      session.options,
      _ => {},
      connection => session.serve(edit connection, 1h),
      goodbye.send,
      background: () => { _ = tasks.all(() => damage(lasting), release.run) },
    )
  }

  0
}

// Puts the officers on duty, and starts the scene just after the damage is done.
fn with_damage(lasting: Duration, duties: [(Str, Str)], scene: fn()) {
  scenarios.run(
    () => serve_with_damage(lasting),
    () => {
      started = checkpoint()
      for client in ["desk", "cat"] { connect(client) }
      staff(duties)
      for client in ["desk", "cat"] { _ = receive(client) }
      wait(damage_time + 100ms - Duration.from_ms(checkpoint().at - started.at))
      scene()
    },
  )
}

test "a command that panics changes nothing, and ends only its own connection" with scenarios {
  sim.allow_panics(1)
  with_damage(5s, [], () => {
    since = checkpoint()
    reply = write_bytes("cat", "duty 2 gas fire\n", 1s)
    expect reply.bytes().is_empty() and reply.is_closed()
    expect send("desk", "post north leak\n") == "ok post north 1 -\n"
    expect not since.was_logged("announced")

    wait(5s)
    expect send("again", "hello cat\n") == "uncovered north 2\nuncovered belt 1\nok hello\n"
  })
}

test "an officer whose command panics is replaced" with scenarios {
  sim.allow_panics(1)
  with_damage(5s, [("ann", "1 gas"), ("bob", "1 gas")], () => {
    expect write_bytes("ann", "status\n", 1s).is_closed()
    expect receive("desk") == "handover north 1 ann bob\n"
  })
}

test "a waiting post that panics ends only its sender's connection" with scenarios {
  sim.allow_panics(1)
  scenarios.run(
    () => serve_with_damage(1h),
    () => {
      staff([("ann", "2 gas fire")])
      for client in ["cat", "dan"] { connect(client) }
      _ = send("dan", "post north {"x".repeat(1000)}\n".repeat(50))
      _ = send("dan", "post north {"x".repeat(1000)}\n".repeat(50))
      _ = send("dan", "post north leak\n".repeat(300))
      expect send("cat", "post belt smoke\n") == ""
      wait(damage_time)

      _ = write_bytes_until("ann", "", 5s, reply => reply.bytes().contains("north 400 "))
      expect receive("dan").ends_with("ok post north 400 ann\n")
      reply = write_bytes("cat", "", 1s)
      expect reply.bytes().is_empty() and reply.is_closed()
    },
  )
}

test "a disconnect that panics is tried again" with scenarios {
  sim.allow_panics(2)
  with_damage(1s, [("ann", "1 fire"), ("bob", "1 fire")], () => {
    close("ann")
    wait(1s)
    expect receive("desk") == "handover belt 1 ann bob\n"
    expect send("again", "hello ann\n").ends_with("ok hello\n")
  })
}

test "the broker stops rather than leave an officer responsible who has gone" with scenarios {
  sim.allow_panics(6)
  with_damage(1h, [("ann", "1 fire"), ("bob", "1 fire")], () => {
    since = checkpoint()
    if each(true, false) { close("ann") } else { _ = send("ann", "quit\n") }
    wait(3s)
    expect since.exit_codes() == [1] and since.was_logged("can't be disconnected")
    expect write_bytes("desk", "", 1s).is_closed()
  })
}
