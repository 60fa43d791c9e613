// The way from one marker to another along a network's connecting readings.
import ./network { Measurement, Network }

// A reading, followed one way or the other.
pub data Leg { key reading: Size, from: Size, to: Size, rise: Int }

pub fn Leg.forward(readings: [Measurement], reading: Size) -> Leg {
  Measurement { from, to, difference, .. } = readings[reading]
  Leg { reading, from, to, rise: difference }
}

pub fn Leg.backward(self) -> Leg {
  Leg { reading: @reading, from: @to, to: @from, rise: -@rise }
}

// A leg follows a reading that's in use, and changes its sign if it goes backward.
pub spec fn follows(readings: [Measurement], leg: Leg) -> Bool {
  reading = readings.get(leg.reading) else return false
  not reading.is_set_aside
    and ((leg.from == reading.from and leg.to == reading.to and leg.rise == reading.difference)
      or (leg.from == reading.to and leg.to == reading.from and leg.rise == -reading.difference))
}

pub spec fn is_in_network(readings: [Measurement], network: Network, leg: Leg) -> Bool {
  follows(readings, leg) and network.is_connecting.get(leg.reading) == true
}

// Each leg starts where the one before it ended.
pub spec fn leads(legs: [Leg], from: Size, to: Size) -> Bool {
  if legs.is_empty() { return from == to }
  legs[0].from == from
    and legs[legs.size - 1].to == to
    and every i in 1..legs.size { legs[i - 1].to == legs[i].from }
}

// No two legs start at one marker, and none starts where the last ends. So there's no detour.
pub spec fn is_direct(legs: [Leg], to: Size) -> Bool {
  every i in 0..legs.size {
    legs[i].from != to and every j in 0..i { legs[j].from != legs[i].from }
  }
}

spec fn depth(depths: [Int], marker: Size) -> Int { depths.get(marker) else 0 }

// Each group of markers hangs from its first one. `inward` is the leg that takes a marker toward
// that, and `depths` is how many such legs it's away.
pub type Routes {
  readings: List<Measurement>,
  network: Network,
  inward: List<Leg?>,
  depths: List<Int>,
}
  claim every marker, way in @inward {
    if way is some(leg) {
      leg.from == marker
        and is_in_network(@readings, @network, leg)
        and depth(@depths, leg.to) < depth(@depths, marker)
    }
  }

pub fn Routes.new(readings: [Measurement], network: Network) -> Routes {
  claim result.readings == readings and result.network == network

  exits = exits_of(readings, network)
  var inward = List<Leg?>.filled(exits.size, none), depths = List.filled(exits.size, 0)
  for root in 0..exits.size {
    invariant hangs(inward, depths, root)

    if inward[root] is not none { continue }
    var waiting: List<Size> = [root]
    while waiting.pop() is some(marker) {
      invariant hangs(inward, depths, root)
      invariant waiting.all(it => it <= root or inward[it] is not none)

      for leg in exits[marker] {
        invariant hangs(inward, depths, root)
        invariant waiting.all(it => it <= root or inward[it] is not none)
        invariant marker <= root or inward[marker] is not none

        if leg.to <= root or inward[leg.to] is not none { continue }  // It has its place already.
        inward[leg.to] = leg.backward()
        depths[leg.to] = depths[marker] + 1
        waiting.push(leg.to)
      }
    }
  }

  Routes { readings, network, inward, depths }
}

// Each way inward leads to a marker that's less deep, and that already has its place.
spec fn hangs(inward: [Leg?], depths: [Int], root: Size) -> Bool {
  depths.size == inward.size and every marker, way in inward {
    if way is some(leg) {
      leg.to < inward.size
        and depths[leg.to] < depths[marker]
        and (leg.to <= root or inward[leg.to] is not none)
    }
  }
}

// The network's legs that leave each marker.
fn exits_of(readings: [Measurement], network: Network) -> List<List<Leg>> {
  claim every marker, legs in result {
    legs.all(leg => leg.from == marker and is_in_network(readings, network, leg))
  }

  var exits = List.filled(network.groups.size, List<Leg>())
  for i, reading in readings {
    if reading.is_set_aside or not network.is_connecting[i] { continue }
    leg = Leg.forward(readings, i)
    exits[leg.from].push(leg)
    exits[leg.to].push(leg.backward())
  }

  exits
}

// The two markers have to be connected. Both ends move inward until they meet.
pub fn Routes.between(self, from: Size, to: Size) -> List<Leg> {
  claim leads(result, from, to) and result.all(leg => is_in_network(@readings, @network, leg))
  claim is_direct(result, to)

  var near = from, far = to, outward = List<Leg>(), homeward = List<Leg>()
  while near != far {
    invariant leads(outward, from, near)
      and outward.all(leg => is_in_network(@readings, @network, leg))
    invariant leads(homeward, far, to)
      and homeward.all(leg => is_in_network(@readings, @network, leg))

    // Neither end can come to a marker that one of them has left, since both only get less deep.
    invariant outward.all(leg => {
      left = depth(@depths, leg.from)
      left > depth(@depths, near) and left >= depth(@depths, far) and leg.from != far
    })

    invariant homeward.all(leg => is_far_or_deeper(@depths, near, far, leg.from))
    invariant is_far_or_deeper(@depths, near, far, to)
    invariant is_direct(outward, near) and is_direct(homeward, to)
    invariant outward.all(leg => leg.from != to and homeward.all(other => other.from != leg.from))

    if @depths[near] >= @depths[far] {
      leg = @inward[near] else panic("the markers aren't connected")
      outward.push(leg)
      near = leg.to
    } else {
      leg = @inward[far] else panic("only a root has no way inward, and it's the least deep")
      homeward.insert(0, leg.backward())
      far = leg.to
    }
  }

  outward + homeward
}

spec fn is_far_or_deeper(depths: [Int], near: Size, far: Size, marker: Size) -> Bool {
  marker == far or depth(depths, marker) > max(depth(depths, near), depth(depths, far))
}
