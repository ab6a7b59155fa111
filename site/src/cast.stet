// Who dances, for which troupe, and how she starts in the classic opening.
import json { Json }

pub table Troupe | title: Str {
  sun            | "Sun"
  moon           | "Moon"
}

pub Troupe is Json

pub fn Troupe.rival(self) -> Troupe {
  claim result != self

  if self == :sun { :moon } else { :sun }
}

// How many of her troupe's cues a shadow runs behind its dancer.
pub type Delay = Int where 1 <= it <= 3

pub const cast_size = 8

pub table Role | title: Str | troupe: Troupe | classic_delay: Delay | classic_mark: Str {
  aurora       | "Aurora"   | :sun           | 1                    | "c1"
  clara        | "Clara"    | :sun           | 2                    | "b1"
  kitri        | "Kitri"    | :sun           | 2                    | "e1"
  giselle      | "Giselle"  | :sun           | 3                    | "d1"
  odile        | "Odile"    | :moon          | 1                    | "d6"
  myrtha       | "Myrtha"   | :moon          | 2                    | "e6"
  sylvia       | "Sylvia"   | :moon          | 2                    | "b6"
  nikiya       | "Nikiya"   | :moon          | 3                    | "c6"
}

pub fn Role.initial(self) -> Text { @title.first_bytes(1) }

expect Set.of(Role.all.map(role => role.initial())).size == cast_size
