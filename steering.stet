// Chooses the item that a directional move goes to.

part proofs/steering

import ./geometry { Direction, Heading, score }
import ./position { Position }
import ./tree { Tree, ancestors_are_in_line, nesting_is_transitive, scopes_nest }

// A press of an arrow, with the focus on `from` and the active trap on `trap`.
pub data Arrow<Id: Key + Copy + Owned> { from: Id, trap: Id?, direction: Direction }

// Where the arrow leads. That's none or `from` if the focus should stay.
//
// The claims here have conditions, since a `proved require` would have each program that imports
// the package prove them again for its own Id.
pub fn Arrow.target(self, tree: Tree<Id>, position: Position<Id>) -> Id? {
  spec to = result else @from
  claim if @starts_at(tree, position) {
    tree.qualifies(to, @trap) and @passes_no_wall(tree, to) and any owner: Id? {
      @is_ruled_by(tree, owner) and @obeys(tree, position, owner, to)
    }
  }

  outward = [@from] + tree.ancestors(@from, @trap)
  @follow(tree, position, outward, @edge_owner(tree, outward))
}

// Looks within the owner, or the trap if there's none, and failing that does as its edge says.
fn Arrow.follow(self, tree: Tree<Id>, position: Position<Id>, outward: [Id], owner: Id?) -> Id? {
  spec is_sound =
    @starts_at(tree, position) and @runs_through(tree, outward) and @is_ruled_by(tree, owner)
  spec to = result else @from
  claim if is_sound { tree.qualifies(to, @trap) and @passes_no_wall(tree, to) }
  claim if is_sound { @obeys(tree, position, owner, to) }

  proof if is_sound {
    innermost_wall_decides(self, tree, owner else @trap)
    if owner is some(id) and tree.edge(id, @direction) is some(:go_to(goal)) {
      group_is_within_walls(self, tree, goal)
    }
  }

  if @search(tree, position, outward, owner else @trap, is_wrapping: false) is some(id) {
    return id
  }

  match try tree.edge(try owner, @direction) {
    :leave | :stop => none
    :wrap => @search(tree, position, outward, owner, is_wrapping: true)
    :go_to(id) => position.landing_by_name(tree, id)
  }
}

// The first thing whose edge counts, of those from the focused item out to the trap.
fn Arrow.edge_owner(self, tree: Tree<Id>, outward: [Id]) -> Id? {
  claim if @runs_through(tree, outward) { @is_ruled_by(tree, result) }

  first = try outward.first_where(id => tree.edge(id, @direction) != :leave)
  wall = outward.first_where(id => tree.edge(id, @direction) is some(:stop | :wrap))

  // Every other Stop or Wrap is around that one.
  prove every id: Id {
    if @runs_through(tree, outward) and @starts_in(tree, id) and @is_wall(tree, id) {
      wall is some(inner) and tree.encloses(id, inner)
    }
  }

  if first == wall { return wall }
  proof if @runs_through(tree, outward) { innermost_wall_decides(self, tree, wall else @trap) }

  // Every level may have a Go to that leads nowhere, so one scan settles them all.
  destinations = tree.focusable(wall else @trap)
  @first_to_count(tree, outward, destinations)
}

// Passes over each Leave, and each Go to that doesn't name one of the destinations.
fn Arrow.first_to_count(self, tree: Tree<Id>, outward: [Id], destinations: Set<Id>) -> Id? {
  spec is_sound = @runs_through(tree, outward)
    and every id: Id { destinations.has(id) == @can_go_to(tree, id) }
  claim if is_sound { @is_ruled_by(tree, result) }

  for done, id in outward {
    invariant if is_sound {
      every inner in outward[..done] { not @heeds(tree, inner) }
    }

    counts = match tree.edge(id, @direction) {
      some(:go_to(to)) => destinations.has(to)
      some(:stop | :wrap) => true
      else => false
    }

    prove if is_sound { @starts_in(tree, id) and counts == @heeds(tree, id) }
    if counts { return id }
  }

  none
}

// Chooses among the eligible items in the scope that lie in the direction. Returns none if there
// are none, or the focused item has no rectangle.
fn Arrow.search(
  self,
  tree: Tree<Id>,
  position: Position<Id>,
  outward: [Id],
  scope: Id?,
  is_wrapping: Bool,
) -> Id? {
  claim if result is some(id) { tree.qualifies(id, scope) }
  claim if result is some(id) {
    is_wrapping
      or (is_toward(tree, @from, id, @direction) and leads_to(tree, @from, id, @direction))
  } else {
    every id: Id {
      not (tree.qualifies(id, scope) and is_toward(tree, @from, id, @direction))
    }
  }

  claim if result is some(id) { @heeds_starts(tree, position, scope, id, is_wrapping) }

  heading = Heading { origin: try tree.rect(@from), direction: @direction, is_wrapping }
  candidates = tree.tab_order(scope).filter(id => heading.can_reach(tree.rect(id)))
  if candidates.is_empty() { return none }
  contest = Contest { heading, around: Set.of(outward) }
  position.landing(tree, scope, try contest.nearest(tree, scope, candidates), :arrow(heading))
}

// Finds the nearest of an arrow's candidates. `around` has the focused item and its ancestors, as
// far as the active trap.
type Contest<Id: Key + Copy + Owned> { heading: Heading, around: Set<Id> }

// A rival is a candidate, or a region that holds one. A region is a group that the arrow would
// enter, and whose rectangle it can reach.
type Kind = item | region
data Rival<Id: Key + Copy + Owned> { id: Id, kind: Kind, score: geometry.Score }

// The rivals directly in each region, in tab order. Those in no region are under none.
type Contents<Id: Key + Copy + Owned> = Map<Id?, List<Rival<Id>>>

// The best of the candidates, which are in tab order. They compete by their regions' rectangles,
// from the outermost in, and at last by their own. So a short row that's given its full width isn't
// skipped for a longer one beyond it.
fn Contest.nearest(self, tree: Tree<Id>, scope: Id?, candidates: [Id]) -> Id? {
  require candidates.all(id => tree.rect(id) is not none)
  claim if result is some(id) { candidates.has(id) } else { candidates.is_empty() }

  contents = @contents(tree, scope, candidates)
  var round = copy try contents.get(none)
  spec var depth = 0
  loop {
    invariant not round.is_empty() and every rival in round {
      rival.is_listed(contents, candidates)
        and if rival.kind is :region { tree.depth(rival.id) >= depth }
    }

    decreases Int.max_value() - depth

    keep_leaders(edit round)
    if round.all(rival => rival.kind is :item) { return round.first()?.id }
    round = open_regions(round, contents)
    spec depth += 1
  }
}

// Keeps the rivals with the best score. Items that tie now always will, so only the first of those
// is kept, and the rounds take linear time in all.
fn keep_leaders<Id: Key + Copy + Owned>(edit round: List<Rival<Id>>) {
  claim round.is_empty() == (old round).is_empty()
  claim every rival in round { (old round).has(rival) }

  best = round.min_by(rival => rival.score)?.score else return
  round.retain(rival => rival.score == best)
  first_item = round.first_where(rival => rival.kind is :item)?.id else return
  round.retain(rival => rival.kind is :region or rival.id == first_item)
}

// The next round, in which each region gives way to what's in it.
fn open_regions<Id: Key + Copy + Owned>(
  round: [Rival<Id>],
  contents: Contents<Id>,
) -> List<Rival<Id>> {
  require round.all(rival => rival.kind is :item or contents.has(rival.id))
  claim if result.is_empty() {
    every rival in round { rival.kind is :region and contents[rival.id].is_empty() }
  }

  claim every rival in result { rival.follows_from(round, contents) }

  var next = List<Rival<Id>>()
  for rival in round {
    match rival.kind {
      :item => next.push(rival)
      :region => next.extend(contents[rival.id])
    }
  }

  next
}

// Lists each candidate in its innermost region, and each of those regions in the next one out.
fn Contest.contents(self, tree: Tree<Id>, scope: Id?, candidates: [Id]) -> Contents<Id> {
  require candidates.all(id => tree.rect(id) is not none)
  claim leads_down_to(result, tree, candidates) and (candidates.is_empty() or result.has(none))

  regions = @regions(tree, scope)
  var contents = Map<Id?, List<Rival<Id>>>()
  for done, candidate in candidates {
    invariant leads_down_to(contents, tree, candidates)
    invariant if done == 0 {
      every region: Id? { not contents.has(region) }
    } else {
      contents.has(none)
    }

    var id = candidate, kind = Kind.item
    loop {
      invariant leads_down_to(contents, tree, candidates)
      invariant tree.rect(id) is not none
        and if kind is :item { id == candidate } else { contents.has(id) }
      invariant contents.has(none) or every region: Id? {
        if contents.has(region) { tree.depth(region) >= tree.depth(id) }
      }

      decreases tree.depth(id)

      region = regions.get(id)
      is_region_listed = contents.has(region)
      contents.get_or_insert(region, []).push(Rival { id, kind, score: @score_of(tree, id) })
      if is_region_listed { break }
      id = region else break
      kind = :region
    }
  }

  contents
}

// The innermost region around each id that's in one. They're handed down in one pass, to keep an
// arrow linear in a deep tree.
fn Contest.regions(self, tree: Tree<Id>, scope: Id?) -> Map<Id, Id> {
  claim every id, region in result {
    tree.rect(region) is not none and tree.depth(region) < tree.depth(id)
  }

  var regions = Map<Id, Id>()
  for id in tree.walk(scope, only_enabled: true) {
    if id == scope { continue }
    parent = tree.parent(id) else continue
    if tree.is_group(parent) and not @around.has(parent) and @heading.can_reach(tree.rect(parent)) {
      regions[id] = parent
    } else if regions.get(parent) is some(region) {
      regions[id] = region
    }
  }

  regions
}

// It's inline so that what its caller knows proves that it can't panic.
inline fn Contest.score_of(self, tree: Tree<Id>, id: Id) -> geometry.Score {
  rect = tree.rect(id) else panic("what can be reached has a rectangle")
  score(@heading.origin, rect, @heading.direction)
}

// Whether each region lists something, and only candidates and deeper regions.
spec fn leads_down_to<Id: Key + Copy + Owned>(
  contents: Contents<Id>,
  tree: Tree<Id>,
  candidates: [Id],
) -> Bool {
  every region, within in contents {
    not within.is_empty() and every rival in within {
      tree.depth(rival.id) > tree.depth(region) and rival.is_listed(contents, candidates)
    }
  }
}

spec fn Rival.is_listed(self, contents: Contents<Id>, candidates: [Id]) -> Bool {
  if @kind is :item { candidates.has(@id) } else { contents.has(@id) }
}

// Whether this is an item of the round, or is in one of its regions.
spec fn Rival.follows_from(self, round: [Rival<Id>], contents: Contents<Id>) -> Bool {
  any rival in round {
    if rival.kind is :item {
      self == rival
    } else {
      contents.get(rival.id) is some(within) and within.has(self)
    }
  }
}

// Whether the focus is on `from`, which is eligible, and each group around it remembers that.
pub spec fn Arrow.starts_at(self, tree: Tree<Id>, position: Position<Id>) -> Bool {
  tree.qualifies(@from, @trap) and position.current == @from and every group: Id {
    if position.is_below(tree, group) { position.last_in(group) == @from }
  }
}

// Whether these are the things that the arrow starts in, from the innermost out.
spec fn Arrow.runs_through(self, tree: Tree<Id>, outward: [Id]) -> Bool {
  tree.encloses(@trap, @from)
    and (every id: Id { outward.has(id) == @starts_in(tree, id) })
    and every j, outer in outward {
      every i in 0..j { tree.encloses(outer, outward[i]) }
    }
}

// Whether id is around the focused item or is that item, and isn't outside the trap.
pub spec fn Arrow.starts_in(self, tree: Tree<Id>, id: Id) -> Bool {
  tree.encloses(id, @from) and tree.encloses(@trap, id)
}

spec fn Arrow.is_wall(self, tree: Tree<Id>, id: Id) -> Bool {
  tree.edge(id, @direction) is some(:stop | :wrap)
}

// Whether `to` is in everything around the focused item whose edge is Stop or Wrap.
pub spec fn Arrow.passes_no_wall(self, tree: Tree<Id>, to: Id) -> Bool {
  every wall: Id {
    if tree.encloses(wall, @from) and @is_wall(tree, wall) { tree.encloses(wall, to) }
  }
}

// Whether the arrow starts in id, and its edge neither is Leave nor counts as that.
spec fn Arrow.heeds(self, tree: Tree<Id>, id: Id) -> Bool {
  @starts_in(tree, id)
    and (@is_wall(tree, id)
      or (tree.edge(id, @direction) is some(:go_to(to)) and @can_go_to(tree, to)))
}

spec fn Arrow.can_go_to(self, tree: Tree<Id>, id: Id) -> Bool {
  any item: Id {
    tree.qualifies(item, @trap) and tree.stands_for(id, item) and @passes_no_wall(tree, item)
  }
}

// Whether the owner is the innermost thing whose edge the arrow heeds, or none if it heeds none.
pub spec fn Arrow.is_ruled_by(self, tree: Tree<Id>, owner: Id?) -> Bool {
  (if owner is some(id) { @heeds(tree, id) }) and every other: Id {
    if @heeds(tree, other) { owner is some(id) and tree.encloses(other, id) }
  }
}

// Whether `to` lies in the direction within the owner, or else the trap, if an eligible item does.
// If none does, it has to be somewhere that the owner's edge leads.
pub spec fn Arrow.obeys(self, tree: Tree<Id>, position: Position<Id>, owner: Id?, to: Id) -> Bool {
  scope = owner else @trap
  if any id: Id {
    tree.qualifies(id, scope) and is_toward(tree, @from, id, @direction)
  } {
    return tree.qualifies(to, scope)
      and is_toward(tree, @from, to, @direction)
      and leads_to(tree, @from, to, @direction)
      and @heeds_starts(tree, position, scope, to, is_wrapping: false)
  }

  holder = owner else return to == @from
  match tree.edge(holder, @direction) {
    some(:wrap) => tree.qualifies(to, scope)
      and (to == @from or @heeds_starts(tree, position, scope, to, is_wrapping: true))
    some(:go_to(id)) => if tree.is_group(id) { position.enters_at(to, tree, id) } else { to == id }
    else => to == @from
  }
}

spec fn Arrow.heeds_starts(
  self,
  tree: Tree<Id>,
  position: Position<Id>,
  scope: Id?,
  to: Id,
  is_wrapping: Bool,
) -> Bool {
  tree.rect(@from) is some(origin) and position.heeds_starts(to, tree, scope, :arrow(Heading {
    origin,
    direction: @direction,
    is_wrapping,
  }))
}

pub spec fn leads_to<Id: Key + Copy + Owned>(
  tree: Tree<Id>,
  from: Id?,
  to: Id,
  direction: Direction,
) -> Bool {
  from is some(id)
    and tree.rect(id) is some(a)
    and tree.rect(to) is some(b)
    and geometry.advances(a, b, direction)
}

pub spec fn is_toward<Id: Key + Copy + Owned>(
  tree: Tree<Id>,
  from: Id?,
  to: Id,
  direction: Direction,
) -> Bool {
  from is some(id)
    and tree.rect(id) is some(a)
    and tree.rect(to) is some(b)
    and geometry.lies_toward(a, b, direction)
}
