// Judges whether a design is ready to be made.
import ./avenue { Formation }
import ./bundles { Order, covers, dresses_the_group, keeps_to_the_store }
import ./design { Design }
import ./gaps { Gap }
import ./layout { Socket }
import ./load
import ./materials { Materials }
import ./silhouette { Extent }
import ./workshop { Workshop }

// The hub is this many centimeters above the road.
pub const hub_height = 138.0

pub type Problem =
  | unknown_limits
  | unknown_materials
  | too_heavy(grams_over: Int)
  | pulls_too_hard(grams_over: Int)
  | bald(gaps: Int)
  | too_wide
  | drags
  | crowded(ring: Int, room: Int)

// Only this file makes a Review, so the page can't pair a verdict or an order with another design.
pub type Review {
  pub readonly design: Design,
  pub readonly workshop: Workshop,
  pub readonly materials: Materials,
  pub readonly sockets: List<Socket>,
  pub readonly order: Order,
  pub readonly weight: Int,
  pub readonly pull: Int,
  pub readonly gaps: List<Gap>,
  pub readonly extent: Extent,
  pub readonly formation: Formation,
  pub readonly problems: List<Problem>,
  pub readonly is_ready: Bool,
}
  // A design beyond the workshop's limit for weight or backward pull is never ready.
  claim if @is_ready {
    not @workshop.is_stand_in
      and not @materials.is_stand_in
      and @weight <= @workshop.weight_limit
      and @pull <= @workshop.pull_limit
  }
  // Whatever the estimates say, nobody carries more than the limit by the workshop's weights, and
  // a ready design doesn't rely on the wind to ease its pull.
  claim if @is_ready {
    load.fan_mass(@design, @materials.weights) <= @workshop.weight_limit * 1000
  }
  claim if @is_ready {
    load.standing_pull(@design, @materials.weights) <= @workshop.pull_limit
  }
  // Those figures are this design's own, in this workshop's wind.
  claim @weight == load.weight(@design, @materials.weights)
  claim @pull == load.backward_pull(@design, @workshop.headwind, @materials.weights)
  claim @sockets == layout.sockets(@design)
  claim identical(@gaps, gaps.find(@sockets, @workshop.widest_gap))
  claim identical(@extent, silhouette.extent(@sockets))
  claim @formation == avenue.formation(@extent, @workshop)
  // Each dancer in a row has room for her body and her fan, and no more.
  claim avenue.is_just_enough(@formation.width, @extent)
  // The order is for all of those sockets, and covers the whole group plus spares.
  claim dresses_the_group(@order, @sockets, @workshop)
  claim covers(bundles.plumes_ordered(@order), @design.rings.sum(ring => ring.sockets), @workshop)
  claim keeps_to_the_store(@order, @workshop, @materials)
  claim @order.bundles == bundles.bundles_ordered(@order)
  claim @order == bundles.order_for(@sockets, @design.own_counts, @workshop, @materials)
  // A design is never held back without a reason to show.
  claim @is_ready == @problems.is_empty()
  // Each of these faults holds a design back, and nothing else does.
  claim @is_ready
    == not (@workshop.is_stand_in
      or @materials.is_stand_in
      or @weight > @workshop.weight_limit
      or @pull > @workshop.pull_limit
      or @gaps.size > 0
      or @formation.width > @workshop.avenue_width
      or @extent.down > hub_height
      or is_crowded(@design))

spec fn is_crowded(design: Design) -> Bool {
  any index, ring in design.rings { ring.sockets > layout.wire_room(design.frame, index) }
}

pub fn Review.new(design: Design, workshop: Workshop, materials: Materials) -> Review {
  claim identical(result.design, design) and result.workshop == workshop
  claim identical(result.materials, materials)

  sockets = layout.sockets(design)
  weight = load.weight(design, materials.weights)
  pull = load.backward_pull(design, workshop.headwind, materials.weights)
  bald = gaps.find(sockets, workshop.widest_gap)
  extent = silhouette.extent(sockets)
  formation = avenue.formation(extent, workshop)

  var problems = List<Problem>()
  if workshop.is_stand_in { problems.push(:unknown_limits) }
  if materials.is_stand_in { problems.push(:unknown_materials) }
  if weight > workshop.weight_limit { problems.push(:too_heavy(weight - workshop.weight_limit)) }
  if pull > workshop.pull_limit { problems.push(:pulls_too_hard(pull - workshop.pull_limit)) }
  if not bald.is_empty() { problems.push(:bald(bald.size)) }
  if formation.across == 0 { problems.push(:too_wide) }
  if extent.down > hub_height { problems.push(:drags) }
  problems.append(crowded_rings(design))

  is_ready = problems.is_empty()
  Review {
    design,
    workshop,
    materials,
    sockets,
    order: bundles.order_for(sockets, design.own_counts, workshop, materials),
    weight,
    pull,
    gaps: bald,
    extent,
    formation,
    problems,
    is_ready,
  }
}

fn crowded_rings(design: Design) -> List<Problem> {
  claim result.is_empty() == not is_crowded(design)

  var found = List<Problem>()
  for index, ring in design.rings {
    room = layout.wire_room(design.frame, index)
    if ring.sockets > room { found.push(:crowded(index, room)) }
  }

  found
}
