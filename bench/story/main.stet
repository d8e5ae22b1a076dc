// Times what a caller does with a story of a million scenes: builds it, packs it at three budgets,
// and plays it from each pack. The output is a digest of every answer, and the times go to the log.
//
// Usage: story [ROUNDS [SCENES [PLAYTHROUGHS]]]
import random
import skiptree { Cursor, NodeId, Tree }

const budgets = [256, 4096, 65_536]
const longest_text = 200

// What the author wrote. A scene's text is a piece of `prose`, and its choices are side by side.
type Scene {
  parent: u32,
  text_start: u16,
  text_size: u8,
  first_choice: u32 = 0,
  choice_count: u8 = 0,
  favorite: u8 = 0,
}

type Script { prose: List<u8>, scenes: List<Scene> }

fn Script.add_scene(edit self, edit rng: random.Rng, parent: Int) {
  @scenes.push(Scene {
    parent: u32(parent),
    text_start: u16(rng.below(@prose.size - longest_text)),
    text_size: u8(rng.between(5, longest_text)),
  })
}

// Keeps giving one of the endings some choices.
fn Script.new(edit rng: random.Rng, scene_count: Int) -> Script {
  letters = "etaoin shrdlu etaoin cmfwyp, THE end.".bytes
  prose = List.filled_by(65_536, _ => letters[rng.below(letters.size)])
  var script = Script { prose, scenes: [] }, endings: List<Int> = [0]
  script.add_scene(edit rng, 0)
  while script.scenes.size < scene_count {
    parent = endings.swap_remove(rng.below(endings.size))
    count = min(rng.between(1, 6), scene_count - script.scenes.size)
    script.scenes[parent].first_choice = u32(script.scenes.size)
    script.scenes[parent].choice_count = u8(count)
    script.scenes[parent].favorite = u8(rng.below(count))
    for _ in 0..count {
      endings.push(script.scenes.size)
      script.add_scene(edit rng, parent)
    }
  }

  script
}

fn Script.text(self, scene: Scene) -> [u8] {
  @prose[scene.text_start..Int(scene.text_start) + scene.text_size]
}

fn Script.playthrough(self, edit rng: random.Rng) -> List<Int> {
  var scene = @scenes[0], path = List<Int>()
  while scene.choice_count > 0 {
    choice = if rng.chance(0.6) { Int(scene.favorite) } else { rng.below(scene.choice_count) }
    path.push(choice)
    scene = @scenes[scene.first_choice + choice]
  }

  path
}

fn Script.tree(self) -> Tree {
  var tree = Tree(@text(@scenes[0]))
  var nodes: List<NodeId> = [tree.root()]
  for scene in @scenes[1..] { nodes.push(tree.add(nodes[scene.parent], @text(scene))) }
  tree
}

fn read_scene(digest: u64, scene: Cursor) -> u64 {
  text = scene.value()
  ends = Int(text.first() else 0) + (text.last() else 0)
  (digest *% 31) +% u64(scene.steps + text.size + ends)
}

fn find_endings(bytes: [u8], paths: [List<Int>]) -> u64 {
  var digest: u64 = 0
  for path in paths {
    ending = skiptree.open(bytes).find(path) else panic("a scene is missing")
    digest = read_scene(digest, ending)
  }

  digest
}

fn play(bytes: [u8], paths: [List<Int>]) -> u64 {
  var digest: u64 = 0
  for path in paths {
    var scene = skiptree.open(bytes)
    for choice in path {
      scene.each_child((_, option) => digest = read_scene(digest, option))
      scene = scene.child(choice) else panic("a scene is missing")
    }
  }

  digest
}

pub fn digest_of(bytes: [u8]) -> u64 {
  var digest: u64 = 0
  for at in 0..bytes.size - 7 by 8 { digest = digest.rotate_left(1) +% bytes.load_le64(at) }
  digest
}

// Returns the milliseconds since the last lap.
fn lap(edit start: MonotonicTime) -> Int {
  before = replace(edit start, Clock.monotonic())
  (start - before).ms()
}

fn argument(position: Int, default: Int) -> Int {
  word = Env.args().get(position) else return default
  word.to_int() else panic("usage: story [ROUNDS [SCENES [PLAYTHROUGHS]]]")
}

fn main() {
  var rng = random.new(1)
  script = Script(edit rng, argument(1, 1_000_000))
  samples = List.filled_by(argument(2, 200_000), _ => script.playthrough(edit rng))
  plays = List.filled_by(samples.size, _ => script.playthrough(edit rng))
  for _ in 0..argument(0, 1) {
    var start = Clock.monotonic()
    tree = script.tree()
    Log.line("build {lap(edit start)} ms")
    for budget in budgets {
      packed = skiptree.pack(tree, samples, budget)
      pack_ms = lap(edit start)
      found = find_endings(packed.bytes, plays)
      find_ms = lap(edit start)
      played = play(packed.bytes, plays)
      Log.line("budget {budget}: pack {pack_ms} ms, find {find_ms} ms, play {lap(edit start)} ms")
      Console.print(
        "budget {budget}: {packed.shortcuts.size} shortcuts, {packed.steps} steps, "
          + "digests {digest_of(packed.bytes)} {found} {played}"
      )

      start = Clock.monotonic()
    }
  }
}
