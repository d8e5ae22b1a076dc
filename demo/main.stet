// Packs a short branching story for its readers' favorite endings, and then plays one of them.
import skiptree { NodeId, Tree }

// Adds a scene whose choices each end the story.
fn add_last_choice(edit story: Tree, parent: NodeId, scene: Str, endings: [Str]) {
  node = story.add(parent, scene)
  for ending in endings { story.add(node, ending) }
}

fn lighthouse() -> Tree {
  var story = Tree("The lighthouse is dark, and a ship is due.")
  cellar = story.add(story.root(), "Go down to the cellar.")
  add_last_choice(edit story, cellar, "Follow the wet footprints.", ["Run.", "Say hello.", "Hide."])
  add_last_choice(edit story, cellar, "Kick the generator.", ["Kick it again.", "Apologize."])

  beach = story.add(story.root(), "Run to the beach.")
  add_last_choice(edit story, beach, "Build a bonfire.", ["Burn the boat.", "Burn the piano."])
  add_last_choice(edit story, beach, "Row out.", ["Shout.", "Sing.", "Wave an oar."])

  stairs = story.add(story.root(), "Climb the stairs.")
  add_last_choice(edit story, stairs, "Wake the keeper.", ["Gently.", "With the foghorn."])
  add_last_choice(edit story, stairs, "Open the lamp.", ["Strike a match.", "Free the fireflies."])
  story
}

fn main() {
  story = lighthouse()

  // What the test readers chose. Most of them went for the fireflies.
  plays: List<List<Int>> = [[2, 1, 1], [2, 1, 1], [2, 1, 1], [2, 0, 1], [1, 1, 2], [0, 0, 1]]
  for budget in [0, 2, 4, 8, 100] {
    packed = skiptree.pack(story, plays, budget)
    Console.print("Budget {budget}: {packed.bytes.size} bytes, {packed.steps} steps")
    for shortcut in packed.shortcuts {
      Console.print("  a {shortcut.kind.name} on \"{story.value(shortcut.node).utf8_lossy()}\"")
    }
  }

  // The device needs only these bytes.
  bytes = skiptree.pack(story, plays, 8).bytes
  var scene = skiptree.open(bytes)
  Console.print("\n{scene.value().utf8_lossy()}")
  for choice in plays[0] {
    scene.each_child((index, option) => {
      Console.print("  {if index == choice { ">" } else { " " }} {option.value().utf8_lossy()}")
    })

    scene = scene.child(choice) else panic("the plays are paths in the story")
    Console.print("")
  }

  Console.print("The end, in {scene.steps} steps.")
}
