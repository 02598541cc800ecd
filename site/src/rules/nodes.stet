// The things that a wire can join: the senses, the pattern blocks and the pigments.

pub type Percent = Int where 0 <= it <= 100

pub table Sense | title: Str   | about: Str {
  yellowness    | "Yellowness" | "How yellow the nearest patch is."
  redness       | "Redness"    | "How red the nearest patch is."
  darkness      | "Darkness"   | "How dark the nearest patch is."
  contrast      | "Contrast"   | "How far the patches swing between light and dark."
  grain         | "Grain"      | "How large the markings in the patches are."
  slant         | "Slant"      | "Which way the lines in the patches run."
  streaks       | "Streaks"    | "High if the markings line up, and low if they don't."
}

pub table Pigment | title: Str {
  yellow          | "Yellow"
  red             | "Red"
  brown           | "Brown"
}

pub table BlockKind | title: Str  | about: Str {
  blur              | "Blur"      | "Softens edges and seams."
  threshold         | "Threshold" | "Full where In is above Level, empty where it's below, and partly full within 4 of it."
  stripes           | "Stripes"   | "Makes wavy bands."
  spots             | "Spots"     | "Makes a net of round cells."
  mottle            | "Mottle"    | "Makes soft, uneven clouds."
  overlay           | "Overlay"   | "Presses a pattern into Base, as hard as Depth says."
  mix               | "Mix"       | "Gives A where Blend is empty, and B where it's full."
  invert            | "Invert"    | "Swaps full and empty."
}

pub type Node = sense(Sense) | block(BlockKind) | pigment(Pigment)

// An input that has no wire is set by a knob, which starts at `usual`.
pub data Input { title: Text, usual: Percent }

pub fn Node.title(self) -> Str {
  match self {
    :sense(sense) => sense.title
    :block(kind) => kind.title
    :pigment(pigment) => pigment.title
  }
}

pub fn Node.has_output(self) -> Bool { self is not :pigment(_) }

pub fn Node.inputs(self) -> List<Input> {
  claim result.is_empty() == (self is :sense(_))
  claim result.size <= 3

  match self {
    :sense(_) => []
    :pigment(_) => [input("Amount", usual: 0)]
    :block(:blur) => [input("In"), input("Radius")]
    :block(:threshold) => [input("In"), input("Level")]
    :block(:stripes) => [input("Size", usual: 30), input("Slant", usual: 0)]
    :block(:spots) | :block(:mottle) => [input("Size", usual: 30)]
    :block(:overlay) => [input("Base"), input("Pattern"), input("Depth")]
    :block(:mix) => [input("A", usual: 0), input("B", usual: 100), input("Blend")]
    :block(:invert) => [input("In")]
  }
}

fn input(title: Str, usual: Percent = 50) -> Input { Input { title, usual } }
