// The simulated radio links, and the clock that all of the tasks share.
//
// The clock moves only while every task is listening, and then goes straight to the next alarm or
// delivery. So a busy machine can't make a station seem late, and a seed gives the same survey at
// any speed.
import random
import tasks
import ./conditions { Conditions, Site }
import ./messages { Message, Node }
import ./spans { Second }

pub shared port Air = Airwaves { send, rest, is_awake, collect, next_event, advance }

const all_resting = tasks.Notify.new()

// Each end has its own generator, so the order in which tasks run doesn't change anyone's luck.
type Link { site: Site, outward: random.Rng, inward: random.Rng }

type Packet { arrives_at: Second, serial: Int, message: Message }

fn arrives_first(a: Packet, b: Packet) -> Bool {
  (a.arrives_at, a.serial) < (b.arrives_at, b.serial)
}

type Listener {
  on_the_way: Heap<Packet> = Heap(),
  alarm: Second? = none,
  is_awake: Bool = true,
  woken: tasks.Notify,
}

fn Listener.due(self) -> Second? {
  packet = @on_the_way.peek() else return @alarm
  min(packet.arrives_at, @alarm else packet.arrives_at)
}

pub type Airwaves {
  now: Second,
  links: Map<Node, Link>,
  listeners: Map<Node, Listener>,
  sent: Int = 0,
}

pub fn Airwaves.new(conditions: Conditions, seed: Int, start: Second) -> Airwaves {
  var air = Airwaves { now: start, links: Map(), listeners: Map() }
  air.listeners[:coordinator] = Listener { woken: tasks.Notify.new() }
  air.connect(:summit, conditions.summit, seed)
  for i, site in conditions.stations { air.connect(:station(i), site, seed) }
  air
}

fn Airwaves.connect(edit self, node: Node, site: Site, seed: Int) {
  stream = 2 * @links.size
  @links[node] = Link {
    site,
    outward: random.stream(seed, stream),
    inward: random.stream(seed, stream + 1),
  }

  @listeners[node] = Listener { woken: tasks.Notify.new() }
}

// One end of every message is the coordinator.
pub fn Airwaves.send(edit self, from: Node, to: Node, take message: Message) {
  edit link = @links[if from is :coordinator { to } else { from }]
  edit luck = if from is :coordinator { link.outward } else { link.inward }
  if conditions.is_during(link.site.radio_down, @now) or luck.below(100) < link.site.loss_percent {
    return
  }

  arrives_at = @now + luck.between(1, link.site.max_delay_seconds)
  @sent += 1
  @listeners[to].on_the_way.push(Packet { arrives_at, serial: @sent, message }, arrives_first)
}

fn Airwaves.rest(edit self, node: Node, alarm: Second?) -> tasks.Notify {
  require alarm is none or (alarm is some(time) and time > @now)

  edit listener = @listeners[node]
  listener.alarm = alarm
  listener.is_awake = false
  all_resting.wake_all()
  listener.woken
}

fn Airwaves.is_awake(self, node: Node) -> Bool { @listeners[node].is_awake }

pub data Heard { now: Second, messages: List<Message> }

fn Airwaves.collect(edit self, node: Node) -> Heard {
  edit queue = @listeners[node].on_the_way
  var messages = List<Message>()
  while queue.peek() is some(next) and next.arrives_at <= @now {
    packet = queue.pop(arrives_first) else panic("it was just there")
    messages.push(packet.message)
  }

  Heard { now: @now, messages }
}

// This is none while any task still has work to do in this second.
fn Airwaves.next_event(self) -> Second? {
  if @listeners.any((_, listener) => listener.is_awake) { return none }
  @listeners.filter_map((_, listener) => listener.due()).min()
}

fn Airwaves.advance(edit self, time: Second) {
  @now = time
  for _, edit listener in @listeners {
    if listener.due() == time {
      listener.is_awake = true
      listener.woken.wake_all()
    }
  }
}

// Waits for messages or for the alarm, or returns none if the task is canceled. Every node needs a
// task that keeps calling this, or the clock stops.
pub fn listen(node: Node, alarm: Second? = none) -> Heard? {
  woken = Air.rest(node, alarm)
  if not woken.wait_until(forever, () => Air.is_awake(node)) or tasks.is_canceled() { return none }
  Air.collect(node)
}

// How many simulated seconds pass in a real one.
pub type Speed = Int where it >= 1, "must be at least 1"

// Moves the clock on until this task is canceled.
pub fn keep_time(start: Second, speed: Speed) {
  began = Clock.monotonic()
  while all_resting.wait_for_item(() => Air.next_event()) is :ok(next) {
    due = began + Duration.from_seconds(next - start) / speed
    if tasks.sleep(max(due - Clock.monotonic(), 0s)) is not :woke { return }
    Air.advance(next)
  }
}
