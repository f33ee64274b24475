// Charges the time that garbage waits to the writes that made it wait.
//
// An object has a reason to stay while it's reachable or its own call is running. After that it's
// stranded, and only links can be holding it. Stranded objects that are linked to each other form a
// clump. At each step, a clump's bytes are charged to the earliest link that ties it to an object
// with a reason to stay. A clump with no such link is a whole group, and has been freed.
//
// A collection takes an object's bytes away and changes nothing else. The object is stranded when
// it would have been, and stays in its clump.
//
// Objects are only ever added to clumps, so one pass over them in the order that they were stranded
// does it all, with union-find for the clumps and a heap of each one's links.
import ./adjacency { Adjacency }
import ./collector { Object, Step }
import ./disjoint_sets { DisjointSets }
import ./history { History, Lifetime, Link }
import ./shares
import ./skew_heaps { SkewHeaps }

pub data Cost {
  byte_steps: i128 = 0,  // the bytes that were kept, added up over every step
  most_bytes: Int = 0,   // the most that were kept at once
  steps: Int = 0,        // the steps after which any were kept
}

// Whether each line of the trace has its own cost, or those from one site share one.
pub type Grouping = line | site

pub data Blame {
  grouping: Grouping,
  own_calls: i128,    // the byte-steps that garbage waited for its own call, which no write caused
  writes: i128,       // the byte-steps that it waited after that
  costs: List<Cost>,  // by link or by site. Their byte-steps add up to `writes`.
}

// Returns a share of all the waiting, whether or not writes caused it.
pub fn Blame.share(self, byte_steps: i128) -> i128? {
  claim shares.is_share(result, byte_steps, @own_calls + @writes)

  shares.in_tenths(byte_steps, @own_calls + @writes)
}

// Adds up a cost as the bytes that are charged to it come and go.
type Meter { cost: Cost = Cost {}, bytes: Int = 0, since: Step = 0 }

fn Meter.change(edit self, bytes: Int, now: Step) {
  // Bytes that come and go within one step were never kept.
  if now > @since and @bytes > 0 {
    @cost.byte_steps += i128(@bytes) * (now - @since)
    @cost.most_bytes = max(@cost.most_bytes, @bytes)
    @cost.steps += now - @since
  }

  @bytes += bytes
  @since = now
}

data Clump {
  bytes: Int = 0,
  // The top of the heap of its links. This one leads out of the clump, but others may no longer.
  earliest_link: Size? = none,
}

type Sweep {
  links: [Link],
  grouping: Grouping,
  is_stranded: List<Bool>,  // by object
  members: DisjointSets,
  clumps: List<Clump>,  // by leader
  heaps: SkewHeaps,
  meters: List<Meter>,  // by link or by site
}

pub fn assign(history: History, grouping: Grouping) -> Blame {
  // Every step that a byte was needlessly kept is counted once, as one kind of wait or the other.
  claim result.own_calls + result.writes
    == history.lifetimes.sum(life => life.bytes * (life.freed - life.died))

  // No write is blamed for the time before an object's own call returned.
  claim result.writes == history.lifetimes.sum(
    life => life.bytes * max(life.freed - max(life.died, life.orphaned), 0)
  )

  var own_calls: i128 = 0, writes: i128 = 0
  for life in history.lifetimes {
    // A collection may free an object before it's stranded.
    blamed_from = min(stranded_at(life), life.freed)
    own_calls += i128(life.bytes) * (blamed_from - life.died)
    writes += i128(life.bytes) * (life.freed - blamed_from)
  }

  // The sweep never reads when a return freed anything, so this checks it against the collector.
  costs = sweep_costs(history, grouping)
  if costs.sum(cost => cost.byte_steps) != writes { panic("a wait wasn't charged exactly once") }

  Blame { grouping, own_calls, writes, costs }
}

// Returns the positions of the costs that aren't zero, dearest first. A tie goes to the earlier.
pub fn rank(costs: [Cost]) -> List<Size> {
  claim every position in result { position < costs.size }
  claim every position, cost in costs { result.has(position) == (cost.byte_steps > 0) }

  // Nothing outranks itself, so this also says that no write is listed twice.
  claim every later in 0..result.size {
    every earlier in 0..later { outranks(costs, result[earlier], result[later]) }
  }

  var ranking = List<Size>()
  for position, cost in costs {
    invariant every later in 0..ranking.size {
      every earlier in 0..later { ranking[earlier] < ranking[later] }
    }

    if cost.byte_steps > 0 { ranking.push(position) }
  }

  ranking.sort_by(position => -costs[position].byte_steps)
  ranking
}

spec fn outranks(costs: [Cost], first: Int, second: Int) -> Bool {
  costs.get(first) is some(one)
    and costs.get(second) is some(other)
    and (one.byte_steps > other.byte_steps
      or (one.byte_steps == other.byte_steps and first < second))
}

fn stranded_at(life: Lifetime) -> Step { max(life.died, life.orphaned) }

fn sweep_costs(history: History, grouping: Grouping) -> List<Cost> {
  // Each link is listed under both of its ends.
  links_of = Adjacency(history.lifetimes.size, 2 * history.links.size, end => {
    link = history.links[end / 2]
    (if end % 2 == 0 { link.holder } else { link.target }, end / 2)
  })

  // An object's first event strands it. If it was collected, a second takes its bytes away, at once
  // if they had already gone.
  var events = List<(Step, Object)>()
  for object, life in history.lifetimes {
    if not links_of.get(object).is_empty() { events.push((stranded_at(life), object)) }
  }

  for object in history.collected {
    if links_of.get(object).is_empty() { continue }
    life = history.lifetimes[object]
    events.push((max(stranded_at(life), life.freed), object))
  }

  events.sort_by_int(((step, _)) => step)
  var sweep = Sweep(history, grouping)
  for (step, object) in events {
    bytes = history.lifetimes[object].bytes
    if sweep.is_stranded[object] {
      sweep.collect(object, bytes, step)
    } else {
      sweep.strand(object, bytes, links_of.get(object), step)
    }
  }

  sweep.meters.map(meter => meter.cost)
}

fn Sweep.new(history: History, grouping: Grouping) -> Sweep {
  object_count = history.lifetimes.size
  meter_count = match grouping {
    :line => history.links.size
    :site => history.sites.size
  }

  var members = DisjointSets()
  for _ in 0..object_count { _ = members.add() }

  Sweep {
    links: history.links,
    grouping,
    is_stranded: List.filled(object_count, false),
    members,
    clumps: List.filled(object_count, Clump {}),
    heaps: SkewHeaps(history.links.size),
    meters: List.filled(meter_count, Meter {}),
  }
}

// Makes one clump of the object and the clumps that it's linked to, and moves their charges.
fn Sweep.strand(edit self, object: Object, bytes: Int, own_links: [Size], now: Step) {
  var clump = Clump { bytes }, leader = @members.find(object)
  for number in own_links {
    link = @links[number]
    neighbor = if link.holder == object { link.target } else { link.holder }
    if not @is_stranded[neighbor] {
      clump.earliest_link = @heaps.merge(clump.earliest_link, number)
      continue
    }

    // Links form a tree, so no two of them lead to the same clump.
    other_leader = @members.find(neighbor)
    other = @clumps[other_leader]
    clump.bytes += other.bytes
    @charge(other.earliest_link, -other.bytes, now)
    clump.earliest_link = @heaps.merge(clump.earliest_link, other.earliest_link)
    leader = @members.merge(leader, other_leader)
  }

  @is_stranded[object] = true
  while clump.earliest_link is some(number) and @is_inside_clump(@links[number]) {
    clump.earliest_link = @heaps.pop(number)
  }

  @charge(clump.earliest_link, clump.bytes, now)
  @clumps[leader] = clump
}

// Stops charging for a stranded object's bytes.
fn Sweep.collect(edit self, object: Object, bytes: Int, now: Step) {
  leader = @members.find(object)
  @clumps[leader].bytes -= bytes
  @charge(@clumps[leader].earliest_link, -bytes, now)
}

fn Sweep.is_inside_clump(self, link: Link) -> Bool {
  @is_stranded[link.holder] and @is_stranded[link.target]
}

fn Sweep.charge(edit self, link: Size?, bytes: Int, now: Step) {
  number = link else return
  meter = match @grouping {
    :line => number
    :site => @links[number].site
  }

  @meters[meter].change(bytes, now)
}
