// Runs generated commands while some clients don't read, and checks when each post goes on.
import ./broker
import ./channels { Channel }
import ./clients { as_read }
import ./command

type Person = ann | bob | cat | dan | eve
type Place = north | belt | hoist
type Skills = gas | fire | gas_fire

type Action =
  | duty(Skills)
  | take_break
  | listen(Place)
  | unlisten(Place)
  | post(Place)
  | stop_reading
  | catch_up
  | drop

data Sent { sender: Person, place: Place, text: Text }

data Model {
  gone: Set<Person> = Set(),
  far_behind: Set<Person> = Set(),
  listening: Set<(Person, Place)> = Set(),
  watchers: Map<Text, Text> = Map(),  // As announced.
  waiting: List<Sent> = [],
  posted: List<Place> = [],
}

fn say(client: Str, line: Str) {
  request = command.parse(line) catch _ { panic("{line} isn't a command") }
  shared_state.change(Shared, (state, tx) => state.run(edit tx, Name(client), request)) catch _ {}
}

fn drain(client: Str) -> List<Text> {
  output = shared_state.change(Shared, (state, tx) => state.take_output(edit tx, Name(client)))
  as_read(output.lines)
}

fn connect(client: Str) -> Bool {
  shared_state.change(Shared, (state, tx) => state.connect(edit tx, Name(client)))
}

fn finish_rounds() {
  while shared_state.read(Shared, state => state.is_round_due()) { release_round() }
}

// The desk listens to every channel.
fn open_mine() {
  for client in Person.all.map(person => Text(person.name))[..] + ["desk"] {
    expect connect(client)
    _ = drain(client)
  }

  for place in Place.all { say("desk", "listen {place.name}") }
  _ = drain("desk")
}

const mine = [
  Channel { name: "north", needs: "gas" },
  Channel { name: "belt", needs: "fire" },
  Channel { name: "hoist", needs: "shaft" },
]

with Shared = broker.share(mine)

fn Model.is_sent(self, person: Person, place: Place) -> Bool {
  @watchers.get(place.name) == person.name or @listening.has((person, place))
}

fn Model.must_wait(self, place: Place) -> Bool {
  @far_behind.any(person => {
    @is_sent(person, place)
      and shared_state.read(Shared, state => state.is_on_duty(Name(person.name)))
  })
}

fn Model.is_waiting(self, person: Person) -> Bool { @waiting.any(sent => sent.sender == person) }

fn Model.act(edit self, person: Person, action: Action, text: Text) {
  if @gone.has(person) {
    is_back = connect(person.name)
    expect is_back == not @is_waiting(person)
    if not is_back { return }
    @gone.swap_remove(person)
  }

  if @is_waiting(person) and action is not :catch_up | :drop { return }
  match action {
    :duty(skills) => say(person.name, "duty 2 {skills.name.replace("_", " ")}")
    :take_break => say(person.name, "break")
    :listen(place) => {
      say(person.name, "listen {place.name}")
      @listening.add((person, place))
    }
    :unlisten(place) => {
      say(person.name, "unlisten {place.name}")
      @listening.swap_remove((person, place))
    }
    :post(place) => {
      say(person.name, "post {place.name} {text}")
      @waiting.push(Sent { sender: person, place, text })
    }
    :stop_reading => if @far_behind.add(person) {
      shared_state.change(Shared, (state, tx) => {
        for _ in 0..200 { state.refuse(edit tx, Name(person.name), :bad_command) }
      })
    }
    :catch_up => {
      @far_behind.swap_remove(person)
      _ = drain(person.name)
    }
    :drop => {
      shared_state.change(Shared, (state, tx) => state.disconnect(edit tx, Name(person.name)))
      @gone.add(person)
      @far_behind.swap_remove(person)
      @listening.retain(((listener, _)) => listener != person)
    }
  }
}

// Lets each post go on that needn't wait, oldest first. Returns what each person should be sent.
fn Model.let_go(edit self) -> List<(Text, Text)> {
  var lines = List<(Text, Text)>()
  for sent in copy @waiting {
    if @must_wait(sent.place) { continue }
    @waiting.retain(other => other != sent)
    @posted.push(sent.place)
    number = "{sent.place.name} {@posted.count(place => place == sent.place)}"
    officer = @watchers.get(sent.place.name) else "-"
    for reader in Person.all.filter(one => @is_sent(one, sent.place)).map(one => one.name)[..]
        + ["desk"] {
      mark = if reader == officer { "responsible" } else { "copy" }
      lines.push((reader, "message {number} {mark} {sent.sender.name} {sent.text}"))
    }

    lines.push((sent.sender.name, "ok post {number} {officer}"))
  }

  lines
}

fn is_about_a_post(line: Str) -> Bool {
  line.starts_with("message ") or line.starts_with("ok post ")
}

// Random steps seldom get this far: posts wait for both a channel's officer and one who listens.
const busy_opening: List<(Person, Action)> = [
  (:ann, :duty(:gas_fire)),
  (:bob, :duty(:gas)),
  (:bob, :listen(:hoist)),
  (:ann, :stop_reading),
  (:bob, :stop_reading),
  (:cat, :post(:north)),
  (:dan, :post(:hoist)),
]

test "a post waits just while an officer who'd be sent it is far behind, and then goes once" (
  steps: [(Person, Action); 40],
) {
  open_mine()
  var model = Model {}
  for at, (person, action) in busy_opening[..] + steps[..] {
    model.act(person, action, "{at}")
    finish_rounds()

    seen = drain("desk")
    for line in seen.filter(one => not is_about_a_post(one)) {
      words = line.words().list()
      model.watchers[words[1]] = if words[0] == "uncovered" { "-" } else { words[words.size - 1] }
    }

    due = model.let_go()
    readers = Person.all.filter(one => not model.gone.has(one) and not model.far_behind.has(one))
    for reader in readers.map(one => one.name)[..] + ["desk"] {
      lines = if reader == "desk" { seen } else { drain(reader) }
      expect lines.filter(is_about_a_post)
        == due.filter(((to, _)) => to == reader).map(((_, line)) => line)
    }
  }
}

fn post_until_it_waits(sender: Str, channel: Str) {
  while not shared_state.read(Shared, state => state.is_waiting(Name(sender))) {
    say(sender, "post {channel} storm")
  }
}

test "an alarm for two officers gets through, though a storm refills each one's outbox at once" {
  open_mine()
  for (officer, skill) in [("ann", "gas"), ("bob", "fire")] {
    say(officer, "duty 1 {skill}")
    say(officer, "listen hoist")
  }

  post_until_it_waits("cat", "north")
  post_until_it_waits("dan", "belt")
  say("eve", "post hoist alarm")
  for _ in 0..2 {
    for (officer, sender, channel) in [("ann", "cat", "north"), ("bob", "dan", "belt")] {
      _ = drain(officer)
      finish_rounds()
      post_until_it_waits(sender, channel)
    }
  }

  expect drain("eve").has("ok post hoist 1 -")
}

test "senders take turns, and a new post doesn't take the room that they waited for" {
  open_mine()
  say("ann", "duty 2 gas fire")
  post_until_it_waits("cat", "north")
  say("dan", "post belt second")
  _ = drain("ann")
  say("eve", "post north third")
  finish_rounds()
  expect drain("ann").map(line => line.cut_last(' ').1) == ["storm", "second", "third"]
}

test "a post goes on as soon as the officer who is far behind wouldn't hold it up" {
  open_mine()
  say("ann", "duty 1 gas")
  say("ann", "listen belt")
  post_until_it_waits("cat", "belt")
  match each("read", "unlisten belt", "break", "quit") {
    "read" => { _ = drain("ann") }
    line => {
      say("bob", "duty 1 gas")
      finish_rounds()
      say("ann", line)
    }
  }

  finish_rounds()
  expect not shared_state.read(Shared, state => state.is_waiting("cat"))
}

test "a post that would pass an older one waits at 100 lines, and only for its own officer" {
  open_mine()
  say("ann", "duty 1 gas")
  say("bob", "duty 1 fire")
  _ = drain("bob")
  post_until_it_waits("cat", "north")
  post_until_it_waits("dan", "belt")
  expect drain("bob").size == 100
  finish_rounds()
  expect drain("bob") == ["message belt 101 responsible dan storm"]
}
