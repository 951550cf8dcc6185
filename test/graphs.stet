// What the scripts that time large graphs share.

import chunkplan { Node, Problem }

// The work that's timed takes a few seconds. This leaves room for a slow or busy machine.
const most_time = 25s

pub fn timed<T>(shape: Str, work: fn() -> T fails Problem) -> T fails Problem {
  started = Clock.monotonic()
  answer = work()
  taken = Clock.monotonic() - started
  Log.line("{shape}: {taken}")
  if taken > most_time { panic("{shape} is too slow") }
  answer
}

pub fn numbered(prefix: Str, count: Size, size: Size) -> List<Node> {
  List.filled_by(count, n => Node { name: "{prefix}{n}", size })
}

pub fn names(nodes: [Node]) -> List<Text> { nodes.map(node => node.name) }
