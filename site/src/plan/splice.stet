// Splices nested rings into one loop.
//
// A gate cuts a short gap in each of two neighboring rings, and joins the loose ends by two
// bridges: a way in and a way out. That makes two loops into one, so a tree of gates makes one loop
// of them all. Each gate goes as soon after the last as it can. Their bridges then line up, and a
// stack of rings becomes a double spiral, which winds in on every other ring and out on those
// between.
import shading { Vec2 }
import ./curve
import ./nearby { Nearby }
import ./reach { steps_per_width }

// Bridges are tried at each of these lengths in turn, in bead widths, so a long one is a last
// resort.
const bridge_limits: [F32] = [1.3, 1.8, 2.5, 3.5]

// Ring `inner` is entered from ring `outer`, which is nearer the start, by a gate at `place`.
pub data Joint { outer: Int, inner: Int, place: Vec2 }

// A joint comes after the one by which its outer ring is entered.
pub data Spliced { line: List<Vec2>, joints: List<Joint> }

pub fn spliced(rings: [List<Vec2>], width: F32, start: Vec2) -> Spliced {
  var web = Web(rings, width)
  nearest = curve.nearest_index(web.places, start) else return Spliced { line: [], joints: [] }
  entry = web.across_gap(nearest)
  web.enter_at(entry)
  for limit in bridge_limits { web.spread(limit * width) }
  Spliced { line: web.line_from(web.kept_node_from(entry)), joints: web.joints }
}

// `following` is the next node of the same ring. `back` and `ahead` are the nodes that the line
// really joins this one to, which change as gates are opened.
type Node { ring: Int, following: Int, back: Int, ahead: Int, is_cut_ahead: Bool = false }

// Each gap is named by its first node. The bridges join first to first and last to last, unless the
// rings run in opposite directions.
type Gate { outer: Int, inner: Int, is_opposed: Bool }

// `entries` has a node of each ring that's been joined so far, which is the one just past its gate.
type Web {
  width: F32,
  is_joined: List<Bool>,
  places: List<Vec2> = [],
  nodes: List<Node> = [],
  entries: List<Int> = [],
  bridge_places: List<Vec2> = [],
  joints: List<Joint> = [],
}

fn Web.new(rings: [List<Vec2>], width: F32) -> Web {
  var web = Web { width, is_joined: List.filled(rings.size, false) }
  for ring, places in rings {
    first = web.places.size
    web.places.extend(places)
    for i in 0..places.size {
      (back, ahead) = (first + (i - 1).floor_mod(places.size), first + (i + 1) % places.size)
      web.nodes.push(Node { ring, following: ahead, back, ahead })
    }
  }

  web
}

fn Web.enter_at(edit self, node: Int) {
  @is_joined[@nodes[node].ring] = true
  @entries.push(node)
}

// Walks round each joined ring, and opens a gate to any other ring that comes within reach.
fn Web.spread(edit self, longest_bridge: F32) {
  nearby = Nearby(@places, longest_bridge)
  var walked = 0
  while walked < @entries.size < @is_joined.size {
    var node = @entries[walked]
    loop {
      if @best_gate(node, nearby, longest_bridge) is some(gate) and @is_clear(gate, nearby) {
        @open(gate)
      }

      node = @nodes[node].following
      if node == @entries[walked] { break }
    }

    walked += 1
  }
}

// The gate with the shortest bridges, from this node to a ring that isn't joined yet.
fn Web.best_gate(self, outer: Int, nearby: Nearby, longest_bridge: F32) -> Gate? {
  if not @can_cut(outer) { return none }
  var best: Gate? = none, shortest = longest_bridge
  nearby.visit(@places[outer], inner => {
    if @is_joined[@nodes[inner].ring] or not @can_cut(inner) { return }
    gate = @gate_between(outer, inner)
    [way_in, way_out] = @bridges(gate)
    length = max(@span(way_in), @span(way_out))
    if length < shortest { (best, shortest) = (gate, length) }
  })

  best
}

// Of the two ways to pair the loose ends, the one that's shorter in all never crosses itself.
fn Web.gate_between(self, outer: Int, inner: Int) -> Gate {
  (aligned, opposed) =
    (Gate { outer, inner, is_opposed: false }, Gate { outer, inner, is_opposed: true })
  if @total_span(opposed) < @total_span(aligned) { opposed } else { aligned }
}

fn Web.total_span(self, gate: Gate) -> F32 {
  [way_in, way_out] = @bridges(gate)
  @span(way_in) + @span(way_out)
}

fn Web.across_gap(self, first: Int) -> Int {
  var node = first
  for _ in 0..steps_per_width { node = @nodes[node].following }
  node
}

fn Web.is_inside_gap(self, wanted: Int, first: Int) -> Bool {
  var node = first
  for _ in 1..steps_per_width {
    node = @nodes[node].following
    if node == wanted { return true }
  }

  false
}

fn Web.span(self, ends: (Int, Int)) -> F32 { (@places[ends.1] - @places[ends.0]).length() }

// A gap can't overlap another, or be on a bend so sharp that its ends are pinched together.
fn Web.can_cut(self, first: Int) -> Bool {
  var node = first
  for _ in 0..steps_per_width {
    if @nodes[node].is_cut_ahead { return false }
    node = @nodes[node].following
  }

  @span((first, node)) > 0.6 * @width
}

fn Web.bridges(self, gate: Gate) -> [(Int, Int); 2] {
  (outer_end, inner_end) = (@across_gap(gate.outer), @across_gap(gate.inner))
  if gate.is_opposed { return [(gate.outer, inner_end), (outer_end, gate.inner)] }
  [(gate.outer, gate.inner), (outer_end, inner_end)]
}

// A bridge can't cross a line without passing within half a step of one of that line's places.
fn Web.is_clear(self, gate: Gate, nearby: Nearby) -> Bool {
  clearance = 0.7 * @width / steps_per_width
  @bridges(gate).all(((from, to)) => {
    var obstacles = copy @bridge_places
    nearby.visit(@places[from].mix(@places[to], 0.5), node => {
      is_dropped = @is_inside_gap(node, gate.outer) or @is_inside_gap(node, gate.inner)
      if node != from and node != to and not is_dropped { obstacles.push(@places[node]) }
    })

    obstacles.all(place => curve.distance_to_segment(place, @places[from], @places[to]) > clearance)
  })
}

fn Web.open(edit self, gate: Gate) {
  @cut(gate.outer)
  @cut(gate.inner)
  var middle = Vec2.zero()
  for (from, to) in @bridges(gate) {
    @nodes[from].tie_loose_end(to)
    @nodes[to].tie_loose_end(from)
    middle += (@places[from] + @places[to]) / 4
    steps = (@span((from, to)) / @width * steps_per_width).round().to_int_clamped()
    for i in 1..steps {
      @bridge_places.push(@places[from].mix(@places[to], F32(i) / F32(steps)))
    }
  }

  @joints.push(Joint {
    outer: @nodes[gate.outer].ring,
    inner: @nodes[gate.inner].ring,
    place: middle,
  })

  @enter_at(@across_gap(gate.inner))
}

fn Web.cut(edit self, first: Int) {
  var node = first
  for _ in 0..steps_per_width {
    @nodes[node].is_cut_ahead = true
    node = @nodes[node].following
  }
}

fn Node.leads_into_gap(self) -> Bool { @is_cut_ahead and @ahead == @following }

fn Node.tie_loose_end(edit self, other: Int) {
  if @leads_into_gap() { @ahead = other } else { @back = other }
}

// A gate drops the nodes inside its gaps, and the line never comes back to those.
fn Web.kept_node_from(self, first: Int) -> Int {
  var node = first
  while @nodes[node].leads_into_gap() { node = @nodes[node].following }
  node
}

fn Web.line_from(self, first: Int) -> List<Vec2> {
  var line: List<Vec2> = [@places[first]], previous = first, node = @nodes[first].back
  while node != first {
    line.push(@places[node])
    next = if @nodes[node].back == previous { @nodes[node].ahead } else { @nodes[node].back }
    (previous, node) = (node, next)
  }

  line
}
