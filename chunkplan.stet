// Groups the nodes of a dependency graph into chunks, so that each entry loads only what it uses.

pub module

must not panic
must terminate
must be proved

import ./planner/ahead { Outlook }
import ./planner/answers { make_plan, plan_ahead }
import ./planner/network
import ./planner/running { Runner }
import ./rules

// A size in any unit that you like, such as bytes.
pub type Weight = network.Weight

pub data Node {
  name: Text,
  size: Weight,
  immediate: List<Text> = [],  // The nodes that have to be loaded whenever this one is needed.
  deferred: List<Text> = [],  // The nodes that this one may open later. Each is a deferred entry.
  is_eager: Bool = false,  // True if it takes effect just by being loaded, as a style sheet does.
}

pub data Options {
  // A chunk that's smaller than this is undersized. With 0, nothing is merged.
  min_chunk_size: Weight = 0,
  // The most extra weight that merging may put in an entry's load list.
  allowance: Weight = 0,
  // The entries that have an allowance of their own, in place of that one.
  allowances: Map<Text, Weight> = Map(),
}

pub data Plan {
  chunks: List<Chunk>,       // In order of their first nodes.
  entries: List<EntryPlan>,  // The entry points and the deferred entries, in order of name.
  unreached: List<Text>,     // The nodes that no entry reaches, in order of name.
}

pub data Chunk {
  nodes: List<Text>,  // In order of name, which needn't be an order to run them in.
  size: Weight,
  is_eager: Bool = false,  // True if any of its nodes is. Only the others are safe to load early.
}

pub data EntryPlan {
  name: Text,
  is_deferred: Bool,  // True if only deferred links open it.
  loads: List<Size>,  // The chunks to load when it opens, as ascending positions in `Plan.chunks`.
  size: Weight,       // The total size of those chunks.
  extra: Weight,      // How much of that size is nodes that this entry doesn't need.
  allowance: Weight,  // The most that `extra` could have been.
}

// Returns the plan for the entry of this name, or none if there's no such entry.
pub fn Plan.entry(self, name: Str) -> read EntryPlan? {
  claim (result is not none) == @entries.any(entry => entry.name == name)
  claim if result is some(found) { found.name == name and @entries.has(found) }

  @entries.first_where(entry => entry.name == name)
}

pub type Problem =
  | duplicate_node(Text)
  | broken_link(BrokenLink)
  | unknown_entry(Text)
  | stray_allowance(Text)
  | too_heavy

pub data BrokenLink { from: Text, to: Text }

Problem is Shown {
  fn text(self) -> Text {
    match self {
      :duplicate_node(name) => "two nodes are named \"{name}\""
      :broken_link(link) => "\"{link.from}\" links to \"{link.to}\", which isn't a node"
      :unknown_entry(name) => "the entry point \"{name}\" isn't a node"
      :stray_allowance(name) => "\"{name}\" has an allowance, but isn't an entry"
      :too_heavy => "the nodes' sizes add up to more than {Int.max_value()}"
    }
  }
}

// Plans the chunks for a graph. `entry_points` names the nodes that can be opened with nothing
// loaded. rules.stet says what each claim means.
pub fn plan(nodes: [Node], entry_points: [Text], options: Options = Options {}) -> Plan
    fails Problem {
  claim succeeds == rules.is_valid_input(nodes, entry_points, options)
  claim if succeeds { rules.places_each_node(nodes, entry_points, result) }
  claim if succeeds { rules.lists_each_entry(nodes, entry_points, result) }
  claim if succeeds { rules.tells_sizes(nodes, result) }
  claim if succeeds { rules.keeps_allowances(nodes, options, result) }
  claim if succeeds { rules.serves_every_route(nodes, entry_points, result) }
  claim if succeeds { rules.loads_nothing_in_vain(nodes, entry_points, result) }
  claim if succeeds { rules.has_no_twins(result) }
  claim if succeeds { rules.is_fully_merged(nodes, entry_points, options, result) }
  claim if succeeds { rules.tells_eager_chunks(nodes, result) }
  claim if succeeds { rules.loads_nothing_eager_early(nodes, result) }

  make_plan(nodes, entry_points, options)
}

// What each entry runs when it opens. A list is only made when it's asked for, since all of them
// together can be far larger than the graph.
pub type RunLists {
  pub readonly nodes: ProofOnly<List<Node>>,
  pub readonly entry_points: ProofOnly<List<Text>>,
  runner: Runner,
}
  claim @runner.is_of(@nodes, @entry_points)

// Prepares the run lists for a graph. They suit every plan of it, whatever its options.
pub fn run_lists(nodes: [Node], entry_points: [Text]) -> RunLists fails Problem {
  claim succeeds == (rules.has_unique_names(nodes) and rules.is_valid_graph(nodes, entry_points))
  claim if succeeds {
    identical(result.nodes, nodes) and result.entry_points == entry_points
  }

  RunLists {
    nodes: proof_only(nodes),
    entry_points: proof_only(entry_points),
    runner: Runner(nodes, entry_points),
  }
}

// Returns the names of the nodes to run when this entry opens, in order, or none if there's no such
// entry. Skip any that have run already.
pub fn RunLists.get(self, entry: Str) -> List<Text>? {
  claim (result is not none) == rules.is_entry(@nodes, @entry_points, entry)
  claim if result is some(list) { rules.is_run_list(@nodes, @entry_points, entry, list) }

  @runner.run_list(entry)
}

// What each entry could load while it sits idle. A list is only made when it's asked for.
pub type AheadLists {
  pub readonly nodes: ProofOnly<List<Node>>,
  pub readonly entry_points: ProofOnly<List<Text>>,
  pub readonly plan: Plan,  // The lists are positions in its `chunks`.
  outlook: Outlook,
}
  claim @outlook.is_of(@nodes, @entry_points, @plan)

// Makes the same plan as `plan` does, and prepares its ahead lists.
pub fn ahead_lists(nodes: [Node], entry_points: [Text], options: Options = Options {}) -> AheadLists
    fails Problem {
  claim succeeds == rules.is_valid_input(nodes, entry_points, options)
  claim if succeeds {
    identical(result.nodes, nodes) and result.entry_points == entry_points
  }

  claim if succeeds { result.plan == plan(nodes, entry_points, options) }

  (planned, outlook) = plan_ahead(nodes, entry_points, options)
  AheadLists {
    nodes: proof_only(nodes),
    entry_points: proof_only(entry_points),
    plan: planned,
    outlook,
  }
}

// Returns the chunks to load once this entry has opened, in order, or none if there's no such
// entry. Their sizes add up to no more than `budget`, and none of them is eager.
pub fn AheadLists.get(self, entry: Str, budget: Weight) -> List<Size>? {
  claim (result is not none) == rules.is_entry(@nodes, @entry_points, entry)
  claim if result is some(list) {
    rules.is_ahead_list(@nodes, @entry_points, @plan, entry, budget, list)
  }

  @outlook.ahead_list(entry, budget)
}
