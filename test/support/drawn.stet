// Draws stories, deep and wide, that are made of a great many small parts.
import random
import skiptree { NodeId, Tree }

pub type Shape =
  // Each turn has a side path and the next turn, and may have a later part.
  | long
  | book
  // A prologue and many leaves come before a book, which ends in many more.
  | hub
  // A long story, which ends in two others.
  | mixed

// How the sizes of the parts vary, from one to the next.
pub type Sizing = equal | cycling | scattered | rising | falling

type Scene { id: NodeId, parent: Int = 0, index: Int = 0, child_count: Int = 0 }

pub type Story { pub readonly tree: Tree, scenes: List<Scene>, value: List<u8>, rng: random.Rng }

// The story has about this many scenes.
pub fn Story.new(seed: Int, shape: Shape, sizing: Sizing, size: Int) -> Story {
  var rng = random.new(seed)
  value = List.filled([0, 5, 40][rng.below(3)], u8(0))
  tree = Tree(value)
  var story = Story { scenes: [Scene { id: tree.root() }], tree, value, rng }
  story.grow(0, shape, sizing, size)
  story
}

pub fn Story.random_path(self, edit rng: random.Rng) -> List<Int> {
  var path = List<Int>(), at = rng.below(@scenes.size)
  while at > 0 {
    path.push(@scenes[at].index)
    at = @scenes[at].parent
  }

  path.reversed()
}

fn Story.add(edit self, parent: Int) -> ignorable Int {
  id = @tree.add(@scenes[parent].id, @value)
  @scenes.push(Scene { id, parent, index: @scenes[parent].child_count })
  @scenes[parent].child_count += 1
  @scenes.size - 1
}

fn Story.add_leaves(edit self, parent: Int, count: Int) {
  for _ in 0..count { @add(parent) }
}

fn Story.add_chain(edit self, parent: Int, count: Int) {
  var last = parent
  for _ in 0..count { last = @add(last) }
}

// Returns the sizes of some small parts, which add up to about `total`.
fn Story.part_sizes(edit self, sizing: Sizing, total: Int, extra_each: Int) -> List<Int> {
  largest = @rng.between(2, [6, 6, 20, 150][@rng.below(4)])
  var sizes = List<Int>(), sum = 0
  while sum < total {
    size = match sizing {
      :equal => largest
      :cycling => 1 + sizes.size % largest
      :scattered => @rng.between(1, largest)
      :rising => 1 + largest * sum / total
      :falling => largest - largest * sum / total
    }

    sizes.push(size)
    sum += size + extra_each
  }

  sizes
}

// Grows a story below a scene, and returns the scene where it ends.
// allow(may-not-terminate): the parts of a mixed story aren't mixed.
fn Story.grow(edit self, top: Int, shape: Shape, sizing: Sizing, size: Int) -> ignorable Int {
  var end = top
  match shape {
    :long => {
      later = [0, 1, 1, 3][@rng.below(4)]
      for side in @part_sizes(sizing, size, extra_each: 1 + later) {
        @add_chain(end, side)
        turn = replace(edit end, @add(end))
        @add_chain(turn, later)
      }
    }
    :book => {
      for chapter in @part_sizes(sizing, size, extra_each: 0) {
        @add_leaves(@add(top), chapter - 1)
      }
    }
    :hub => {
      @add_leaves(@add(top), @rng.between(1, size / 6))
      @add_leaves(top, @rng.between(1, size / 2))
      end = @add(top)
      @add_leaves(@add(end), 1)
      chapters = @rng.between(10, 200)
      for _ in 0..chapters { @add_leaves(@add(end), size / 3 / chapters) }
      @add_leaves(end, @rng.between(1, size / 3))
    }
    :mixed => {
      end = @grow(top, :long, sizing, size / 3)
      for _ in 0..2 {
        @grow(
          @add(end),
          Shape.all[@rng.below(3)],
          Sizing.all[@rng.below(Sizing.all.size)],
          size / 3,
        )
      }
    }
  }

  end
}
