// The puzzles, in the order that they're played. Targets aren't written here, since the solver
// works them out from the words.
import ./packing { Item, fragile, sturdy }

// The screen has three rows on each side of the van.
pub type Belongings = List<Item> where 1 <= it.size <= 3

pub data Move { title: Text, story: Text, mira: Belongings, theo: Belongings }

pub fn Move.items(self) -> List<Item> { @mira + @theo }

pub const all: List<Move> = [
  Move {
    title: "The first trip",
    story: "Mira and Theo are moving in together, and the van charges by the letter. Type one line in which every word can be read from left to right. Gaps are fine.",
    mira: [sturdy("table"), sturdy("lamp")],
    theo: [sturdy("stable")],
  },
  Move {
    title: "Two kitchens",
    story: "One letter can carry several things at once. The more threads that run through it, the less you pay.",
    mira: [sturdy("kettle"), sturdy("ladle")],
    theo: [sturdy("platter")],
  },
  Move {
    title: "The shed",
    story: "Neither of them has a garden, and both of them have been hopeful.",
    mira: [sturdy("hose"), sturdy("ladder")],
    theo: [sturdy("spade"), sturdy("planter")],
  },
  Move {
    title: "The bedroom",
    story: "They've agreed to keep her bed. They haven't agreed who gets the side by the window.",
    mira: [sturdy("bed"), sturdy("blanket")],
    theo: [sturdy("closet"), sturdy("sheet")],
  },
  Move {
    title: "Grandmother's vase",
    story: "The vase is fragile, so its letters have to stay side by side, with no gaps. Other things may still borrow them.",
    mira: [sturdy("chest"), fragile("vase")],
    theo: [sturdy("crate")],
  },
  Move {
    title: "The hallway",
    story: "Theo's clock has been ten minutes fast for six years. He'd like it to arrive that way.",
    mira: [sturdy("basket"), sturdy("coat")],
    theo: [fragile("clock"), sturdy("mat")],
  },
  Move {
    title: "The duet",
    story: "Two fragile things, and which goes in first? The new neighbors don't know about either.",
    mira: [sturdy("stool"), fragile("cello")],
    theo: [fragile("lyre"), sturdy("stereo")],
  },
  Move {
    title: "The study",
    story: "There's room for one desk. Mira's papers have already claimed it.",
    mira: [sturdy("desk"), sturdy("folder"), sturdy("papers")],
    theo: [fragile("laptop"), sturdy("stapler")],
  },
  Move {
    title: "Breakfast",
    story: "She has the plates and he has the one good teacup. It's as if they'd planned it.",
    mira: [sturdy("table"), sturdy("toaster"), fragile("plates")],
    theo: [fragile("teacup"), sturdy("platter")],
  },
  Move {
    title: "The attic",
    story: "Nobody has opened these boxes since the last move. Even fragile things can overlap, if one ends as the next begins.",
    mira: [sturdy("cradle"), sturdy("tent"), fragile("camera")],
    theo: [fragile("lantern"), fragile("radio")],
  },
  Move {
    title: "The picture wall",
    story: "Her great-aunt's portrait will hang beside his gig poster. The great-aunt doesn't look pleased.",
    mira: [sturdy("frame"), fragile("ornament"), sturdy("portrait")],
    theo: [fragile("mirror"), sturdy("poster"), sturdy("print")],
  },
  Move {
    title: "The last load",
    story: "Both old keys are through the letterbox. All that's left is what they need tonight.",
    mira: [sturdy("blanket"), sturdy("kettle"), fragile("fern")],
    theo: [fragile("cake"), sturdy("basket"), sturdy("cat")],
  },
]
