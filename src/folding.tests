import ./steps { Mark }
import ./style { Style }

type Action = mark | shift | turn | fade | veil | clip | close
type Limit = Int where 0 <= it <= 3

fn steps_of(actions: [Action]) -> List<Step> {
  var steps = List<Step>(), depth = 0
  for action in actions {
    if action is :close and depth == 0 { continue }
    steps.push(match action {
      :mark => :mark(Frozen.of(Mark { shape: Shape.circle(0, 0, 1), style: Style {} }))
      :shift => :open(Frozen.of(Group { transform: Transform.translate(1, 2) }))
      :turn => :open(Frozen.of(Group { transform: Transform.rotate(90) }))
      :fade => :open(Frozen.of(Group { transform: Transform.rotate(180), opacity: 0.5 }))
      :veil => :open(Frozen.of(Group { opacity: 0.999 }))
      :clip => :open(Frozen.of(Group { clip: Shape.circle(0, 0, 1) }))
      :close => :close
    })

    depth += if action is :close { -1 } else if action is :mark { 0 } else { 1 }
  }

  steps + List.filled(depth, Step.close)
}

// Lists each mark, clip and fade with its whole transform, and where each clip and fade ends.
fn effects(steps: [Step]) -> List<(Text, Transform)> {
  var found = List<(Text, Transform)>(), open = List<Group>()
  for step in steps {
    if step is :open(group) { open.push(group.value) }
    var whole = Transform {}
    for group in open.reversed() { whole = whole.then(group.transform) }
    if step is :mark(_) {
      found.push(("mark", whole))
      continue
    }

    group = open[open.size - 1]
    if group.clip is not none { found.push(("clip", whole)) }
    if group.opacity < 1 { found.push(("fade", whole)) }
    if step is :close { _ = open.pop() }
  }

  expect open.is_empty()
  found
}

test "folding moves nothing" (actions: List<Action>, limit: Limit) {
  steps = steps_of(actions)
  expect effects(fold_deep_groups(steps, limit)) == effects(steps)
}

test "a product that SVG can't hold isn't folded" {
  scale = Transform.scale(each(1e30, 1e-100))
  expect fold(Group { transform: scale }, scale) is none
}

fn depth_of(steps: [Step]) -> Int {
  var depth = 0, deepest = 0
  for step in steps {
    depth += if step is :open(_) { 1 } else if step is :close { -1 } else { 0 }
    deepest = max(deepest, depth)
  }

  deepest
}

test "past the limit, each clip or fade costs one level, and all the transforms cost one" (
  actions: List<Action>,
  limit: Limit,
) {
  steps = steps_of(actions + [:mark])
  var open = List<Bool>(), most = 0
  for step in steps {
    if step is :open(group) { open.push(group.clip is not none or group.opacity < 1) }
    if step is :close { _ = open.pop() }
    most = max(most, open.count(has_effect => has_effect))
  }

  expect depth_of(fold_deep_groups(steps, limit)) <= limit + most + 1
}
