// Groups the nodes of a dependency graph into chunks, so that each entry loads only what it uses.

pub module

import ./planner/network { Network }

// A size in any unit that you like, such as bytes.
pub type Weight = network.Weight

pub data Node {
  name: Text,
  size: Weight,
  immediate: List<Text> = [],  // The nodes that have to be loaded whenever this one is needed.
  deferred: List<Text> = [],   // The nodes that this one may open later. Each is a deferred entry.
}

pub data Plan {
  unreached: List<Text>,  // The nodes that no entry reaches, in order of name.
}

pub type Problem = duplicate_node(Text) | broken_link(BrokenLink) | unknown_entry(Text) | too_heavy

pub data BrokenLink { from: Text, to: Text }

Problem is Shown {
  fn text(self) -> Text {
    match self {
      :duplicate_node(name) => "two nodes are named \"{name}\""
      :broken_link(link) => "\"{link.from}\" links to \"{link.to}\", which isn't a node"
      :unknown_entry(name) => "the entry point \"{name}\" isn't a node"
      :too_heavy => "the nodes' sizes add up to more than {Int.max_value()}"
    }
  }
}

// Plans the chunks for a graph. `entry_points` names the nodes that can be opened with nothing
// loaded.
pub fn plan(nodes: [Node], entry_points: [Text]) -> Plan fails Problem {
  // Numbering the nodes by name keeps the order of the input from affecting the plan.
  names = nodes.map(node => node.name).sorted()
  graph = number_graph(nodes, entry_points, number_names(names))
  needed = graph.needed()
  Plan { unreached: needed.complement(names.size).list().map(node => names[node]) }
}

fn number_names(names: [Text]) -> Map<Text, Size> fails Problem {
  var numbers = Map<Text, Size>()
  for number, name in names {
    if numbers.has(name) { fail :duplicate_node(name) }
    numbers[name] = number
  }

  numbers
}

fn number_graph(nodes: [Node], entry_points: [Text], numbers: Map<Text, Size>) -> Network
    fails Problem {
  var graph = Network {
    sizes: List.filled(nodes.size, Weight(0)),
    immediate: List.filled(nodes.size, List<Size>()),
    deferred: List.filled(nodes.size, List<Size>()),
    starts: [],
  }

  // Once the total fits, so does every sum of sizes that the planner works out.
  var total = 0
  for node in nodes {
    total = total.checked_add(node.size) else fail :too_heavy
    number = numbers.get(node.name) else panic("every node has been numbered")
    graph.sizes[number] = node.size
    graph.immediate[number] = number_links(node.name, node.immediate, numbers)
    graph.deferred[number] = number_links(node.name, node.deferred, numbers)
  }

  for name in entry_points {
    graph.starts.push(numbers.get(name) else fail :unknown_entry(name))
  }

  graph
}

fn number_links(from: Str, targets: [Text], numbers: Map<Text, Size>) -> List<Size> fails Problem {
  targets.map(to => numbers.get(to) else fail Problem.broken_link(BrokenLink { from, to }))
}
