// What one partner skates in one step, and its mirror image.
import json { Json }
import ./names { StepName }
import ./pair { Pair }
import ./sides

pub type Foot = left | right | both

// The way that a skater travels, from their own point of view.
pub type Direction = forward | backward | leftward | rightward

// A waltz hold is face to face, so it has no reverse.
pub type Hold =
  | apart
  | hand_in_hand
  | waltz
  | foxtrot
  | reverse_foxtrot
  | tango
  | reverse_tango
  | kilian
  | reverse_kilian

// How a skater is placed as a step starts or ends.
pub data Stance is Json { foot: Foot, direction: Direction, hold: Hold }
pub type Stances = Pair<Stance>

// Exact, so that half and quarter beats add up.
pub type Beats = Decimal(2)
pub type Length = Beats where 0 < it <= 64

pub data Move { name: StepName, start: Stance, end: Stance, beats: Length }
pub Move is Json { is_saved = true }

table mirrored_foot(foot: Foot) -> Foot {
  :left  => :right
  :right => :left
  :both  => :both
}

table mirrored_direction(direction: Direction) -> Direction {
  :forward   => :forward
  :backward  => :backward
  :leftward  => :rightward
  :rightward => :leftward
}

table mirrored_hold(hold: Hold) -> Hold {
  :apart           => :apart
  :hand_in_hand    => :hand_in_hand
  :waltz           => :waltz
  :foxtrot         => :reverse_foxtrot
  :reverse_foxtrot => :foxtrot
  :tango           => :reverse_tango
  :reverse_tango   => :tango
  :kilian          => :reverse_kilian
  :reverse_kilian  => :kilian
}

// Whether two values that have a left and a right form are each other's mirror images.
spec fn swaps<T: Exact + Equal>(image: T, original: T, one_side: T, other_side: T) -> Bool {
  (image == one_side) == (original == other_side)
    and (image == other_side) == (original == one_side)
}

// Left and right are swapped in the foot, the direction and the hold. What has no side is kept.
pub spec fn is_reflection(image: Stance, stance: Stance) -> Bool {
  swaps(image.foot, stance.foot, :left, :right)
    and swaps(image.direction, stance.direction, :leftward, :rightward)
    and swaps(image.hold, stance.hold, :foxtrot, :reverse_foxtrot)
    and swaps(image.hold, stance.hold, :tango, :reverse_tango)
    and swaps(image.hold, stance.hold, :kilian, :reverse_kilian)
    and (if stance.direction is :forward | :backward { image.direction == stance.direction })
    and (if stance.hold is :apart | :hand_in_hand | :waltz { image.hold == stance.hold })
}

pub fn Stance.mirrored(self) -> Stance {
  Stance {
    foot: mirrored_foot(@foot),
    direction: mirrored_direction(@direction),
    hold: mirrored_hold(@hold),
  }
}

pub fn Stance.mirrored_if(self, is_mirrored: Bool) -> Stance {
  if is_mirrored { @mirrored() } else { self }
}

pub fn Move.mirrored(self) -> Move {
  claim result.name.bytes == sides.image_of(@name) and result.beats == @beats
  claim sides.without_sides(result.name) == sides.without_sides(@name)
  claim is_reflection(result.start, @start) and is_reflection(result.end, @end)

  Move { ..self, name: sides.mirrored(@name), start: @start.mirrored(), end: @end.mirrored() }
}
