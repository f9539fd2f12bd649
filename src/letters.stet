// Letters, pairs of them, and the space between them.
import unicode

// In font units. A font file stores each one in 16 bits.
pub type Adjustment = Int where -32_768 <= it <= 32_767

// Any character that leaves a mark, so digits and punctuation are letters too.
pub data Letter { char: Char }
pub Letter is Ordered

pub fn Letter.from_char(char: Char) -> Letter? {
  if char.is_space() or char.is_unsafe_to_print() or unicode.is_default_ignorable(char) {
    return none
  }

  Letter { char }
}

pub Letter is Shown {
  fn text(self) -> Text { "{@char}" }
}

pub Letter is FromText {
  misfit = "must be one visible character"

  fn read(text: Str) -> Letter? {
    [char] = text.char_list() else return none
    Letter.from_char(char)
  }
}

// A place in a pair. The left letter is the one that comes first.
pub type Side = left | right

pub table Side.opposite(self) -> Side {
  :left  => :right
  :right => :left
}

pub data Pair { left: Letter, right: Letter }

pub fn Pair.on(self, side: Side) -> Letter {
  match side {
    :left => @left
    :right => @right
  }
}

pub fn Pair.has(self, letter: Letter) -> Bool { @left == letter or @right == letter }
