// Checks the caller's graph, and puts numbers in place of its names.

part proofs/numbering

import ../chunkplan { BrokenLink, Node, Options, Problem }
import ../rules { Links, are_nodes, is_node }
import ./network { Network, Steps, Weight }
import ./rules as numbered

// Whether `names` has each node's name once, and no other. A node's number is its place there.
pub spec fn are_names(names: [Text], nodes: [Node]) -> Bool {
  names.size == nodes.size
    and names.all_distinct(name => name)
    and rules.has_unique_names(nodes)
    and are_nodes(nodes, names)
    and every node in nodes { names.has(node.name) }
}

pub spec fn are_numbers(numbers: Map<Text, Size>, names: [Text]) -> Bool {
  (every number, name in names { numbers.get(name) is some(found) and found == number })
    and every name, number in numbers { number < names.size and names[number] == name }
}

// Whether a list of numbers stands for a list of names.
pub spec fn stands_for(numbers: [Size], listed: [Text], names: [Text]) -> Bool {
  numbers.size == listed.size
    and every at, number in numbers { number < names.size and names[number] == listed[at] }
}

// Whether the network is the caller's graph.
spec fn is_numbered(graph: Network, nodes: [Node], entry_points: [Text], names: [Text]) -> Bool {
  are_names(names, nodes)
    and graph.sizes.size == names.size
    and stands_for(graph.starts, entry_points, names)
    and are_copied(nodes, names, graph.sizes, graph.immediate, graph.deferred, graph.eager)
}

spec fn are_copied(
  nodes: [Node],
  names: [Text],
  sizes: [Weight],
  immediate: [List<Size>],
  deferred: [List<Size>],
  eager: [Bool],
) -> Bool {
  sizes.size == immediate.size == deferred.size == eager.size == names.size
    and every node in nodes {
      every number, name in names {
        if name == node.name {
          sizes[number] == node.size
            and eager[number] == node.is_eager
            and stands_for(immediate[number], node.immediate, names)
            and stands_for(deferred[number], node.deferred, names)
        }
      }
    }
}

// Whether the numbered graph gives the same answers as the named one.
pub spec fn is_equivalent(
  graph: Network,
  nodes: [Node],
  entry_points: [Text],
  names: [Text],
) -> Bool {
  graph.sizes.size == names.size <= 1 << 48
    and are_names(names, nodes)
    and (every name in entry_points { names.has(name) })
    and (every name: Text {
      if rules.is_entry(nodes, entry_points, name) { names.has(name) }
    })
    and every number, name in names {
      graph.size_of(number) == rules.size_of(nodes, name)
        and graph.is_eager(number) == rules.is_eager(nodes, name)
        and graph.starts.has(number) == entry_points.has(name)
        and numbered.is_used(graph, number) == rules.is_used(nodes, entry_points, name)
        and numbered.is_entry(graph, number) == rules.is_entry(nodes, entry_points, name)
        and (every other: Text {
          if rules.needs(nodes, name, other) or rules.opens(nodes, name, other) { names.has(other) }
        })
        and every other, other_name in names {
          numbered.needs(graph, number, other) == rules.needs(nodes, name, other_name)
            and numbered.opens(graph, number, other) == rules.opens(nodes, name, other_name)
        }
    }
}

// Returns the graph, and the name that each number stands for.
pub fn number_graph(nodes: [Node], entry_points: [Text]) -> (Network, List<Text>) fails Problem {
  claim succeeds == (rules.has_unique_names(nodes) and rules.is_valid_graph(nodes, entry_points))
  claim if succeeds { is_equivalent(result.0, nodes, entry_points, result.1) }
  claim if succeeds { are_links(result.0.immediate, :immediate, nodes, result.1) }

  // Numbering the nodes by name keeps the order of the input from affecting the plan.
  names = sorted_names(nodes)
  graph = number_nodes(nodes, entry_points, names, number_names(names))
  proof numbering_is_equivalent(graph, nodes, entry_points, names)
  proof links_are_copied(graph, nodes, entry_points, names)
  (graph, names)
}

fn sorted_names(nodes: [Node]) -> List<Text> {
  claim result.all_distinct(name => name) == rules.has_unique_names(nodes)
  claim if rules.has_unique_names(nodes) { are_names(result, nodes) }

  var names = nodes.map(node => node.name)
  names.sort()
  names
}

pub fn number_names(names: [Text]) -> Map<Text, Size> fails Problem {
  claim succeeds == names.all_distinct(name => name)
  claim if succeeds { are_numbers(result, names) }

  var numbers = Map<Text, Size>()
  for number, name in names {
    invariant are_numbers(numbers, names[..number])

    if numbers.has(name) { fail :duplicate_node(name) }
    numbers[name] = number
  }

  numbers
}

fn number_nodes(
  nodes: [Node],
  entry_points: [Text],
  names: [Text],
  numbers: Map<Text, Size>,
) -> Network fails Problem {
  proved require are_names(names, nodes), are_numbers(numbers, names)
  claim succeeds == rules.is_valid_graph(nodes, entry_points)
  claim if succeeds { is_numbered(result, nodes, entry_points, names) }

  prove every name: Text { numbers.has(name) == is_node(nodes, name) }

  var sizes = List.filled(nodes.size, Weight(0))
  var immediate = List.filled(nodes.size, List<Size>()), deferred = copy immediate
  var eager = List.filled(nodes.size, false)

  // Once the total fits, so does every sum of sizes that the planner works out.
  var total = 0
  for at, node in nodes {
    invariant sizes.sum() <= total and total == nodes[..at].sum(done => done.size)
    invariant are_copied(nodes[..at], names, sizes, immediate, deferred, eager)
    invariant every done in nodes[..at] {
      are_nodes(nodes, done.immediate) and are_nodes(nodes, done.deferred)
    }

    total = total.checked_add(node.size) else fail :too_heavy
    number = numbers.get(node.name) else never
    sizes[number] = node.size
    immediate[number] = number_links(node.name, node.immediate, numbers)
    deferred[number] = number_links(node.name, node.deferred, numbers)
    eager[number] = node.is_eager
  }

  Network(sizes, immediate, deferred, eager, number_starts(entry_points, numbers))
}

spec fn are_looked_up(found: [Size], names: [Text], numbers: Map<Text, Size>) -> Bool {
  found.size == names.size and every at, name in names { numbers.get(name) == found[at] }
}

fn number_links(from: Str, targets: [Text], numbers: Map<Text, Size>) -> List<Size> fails Problem {
  claim succeeds == every to in targets { numbers.has(to) }
  claim if succeeds { are_looked_up(result, targets, numbers) }

  targets.map(to => numbers.get(to) else fail Problem.broken_link(BrokenLink { from, to }))
}

fn number_starts(entry_points: [Text], numbers: Map<Text, Size>) -> List<Size> fails Problem {
  claim succeeds == every name in entry_points { numbers.has(name) }
  claim if succeeds { are_looked_up(result, entry_points, numbers) }

  entry_points.map(name => numbers.get(name) else fail Problem.unknown_entry(name))
}

// An allowance under the wrong name would leave the intended entry with the general one. A deferred
// entry that nothing reaches may keep its own.
pub fn check_allowances(nodes: [Node], entry_points: [Text], options: Options) fails Problem {
  claim succeeds == rules.are_valid_options(nodes, entry_points, options)

  entries = Set.of(entry_points + nodes.flat_map(node => node.deferred))
  for name, _ in options.allowances {
    if not entries.has(name) { fail :stray_allowance(name) }
  }
}
