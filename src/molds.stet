// The molds that horns are cast in. A horn fills only part of its mold, so no two are alike.
import ./horn { Spot, spots_of }
import ./solver { Grade }

// `room` is where there may be chambers.
pub data Mold { name: Text, mouthpiece: Spot, room: List<Spot>, bell: List<Spot> }

fn Mold.new(name: Str, drawing: Str) -> Mold {
  [mouthpiece] = spots_of(drawing, '>') else panic("a mold has one mouthpiece")
  Mold { name, mouthpiece, room: spots_of(drawing, 'o'), bell: spots_of(drawing, ')') }
}

// A harder puzzle has more notes, and needs more room.
pub fn molds_for(grade: Grade) -> List<Mold> {
  small: List<Mold> = [
    Mold("Goat horn", goat_horn),
    Mold("Short lur", short_lur),
    Mold("Bugle", bugle),
  ]
  middling: List<Mold> = [
    Mold("Ram's horn", rams_horn),
    Mold("Long lur", long_lur),
    Mold("Cornet", cornet),
  ]
  large: List<Mold> = [
    Mold("Trumpet", trumpet),
    Mold("Post horn", post_horn),
    Mold("Ox horn", ox_horn),
  ]
  match grade {
    :easy => small + middling
    :medium => middling + large
    :hard => large
  }
}

const goat_horn = """
               o )
  > o     o o o )
     o o o o o o )
      o o o o o )
       o o o o
  """

const short_lur = """
          o o o )
       o o o o )
  > o o o o o o )
       o o o o )
          o o o )
  """

const bugle = """
           o o o )
  > o o o o o o )
     o o o o o o )
      o o o o
       o o o
  """

const rams_horn = """
              o o )
   > o     o o o )
      o o o o o o )
     o o o o o o )
      o o o o o
       o o o o
  """

const long_lur = """
            o o o )
       o o o o o )
  > o o o o o o o )
     o o o o o o )
        o o o o o )
  """

const cornet = """
         o o o o )
  > o o o o o o )
     o o o o o o )
      o o o o o )
       o o o o
  """

const trumpet = """
        o o o o o )
       o o o o o )
  > o o o o o o o )
     o o o o o o )
      o o o o o o )
       o o o o
  """

const post_horn = """
       o o o o
      o o o o o o )
     o o o o o o )
  > o o o o o o o )
       o o o o o )
            o o o )
  """

const ox_horn = """
            o o o )
   > o o o o o o )
      o o o o o o )
     o o o o o o )
      o o o o o o )
       o o o o
  """
