// The judges, who watch the works and award the charters.
import json { Json }
import ./rank { Rank }

pub type Judges { pub readonly rank: Rank = :village }

pub fn Judges.new(rank: Rank = :village) -> Judges { Judges { rank } }

pub Judges is Json
