// Decides how far the best alignment can be trusted.
import json { Json }

pub table Doubt     | explanation: Str {
  too_few_matches   | "It takes at least three matched peaks to confirm a calibration."
  could_be_chance   | "Lists this long could line up this well by chance."
  loose_end         | "The first or last named peak isn't where the others put it, and may be a stray."
  rival             | "A different alignment fits nearly as well."
  search_unfinished | "The search was cut short, so send fewer peaks or lines, or try a wider or tighter tolerance."
}

pub Doubt is Json

pub fn explain(doubt: Doubt, evidence: Evidence) -> Str {
  if doubt == :too_few_matches and evidence.is_curved {
    "With max_bow, it takes at least four matched peaks to confirm a calibration."
  } else {
    doubt.explanation
  }
}

pub type Status = confirmed | ambiguous | unconfirmed

pub Status is Json

pub data Evidence {
  is_curved: Bool,        // The request has `max_bow`, even if the fit came out straight.
  counted_matches: Size,  // Close matches count as one.
  could_be_chance: Bool,
  has_loose_end: Bool,
  has_rival: Bool,
  is_search_finished: Bool,
}

pub fn Evidence.needed_matches(self) -> Size {
  if @is_curved { 4 } else { 3 }
}

pub fn doubts(evidence: Evidence) -> List<Doubt> {
  Doubt.all.filter(doubt => applies(doubt, evidence))
}

fn applies(doubt: Doubt, evidence: Evidence) -> Bool {
  match doubt {
    :too_few_matches => evidence.counted_matches < evidence.needed_matches()
    :could_be_chance =>
      evidence.could_be_chance and evidence.counted_matches >= evidence.needed_matches()
    :loose_end => evidence.has_loose_end
    :rival => evidence.has_rival
    :search_unfinished => not evidence.is_search_finished
  }
}

pub fn status(evidence: Evidence) -> Status {
  claim (result == :confirmed)
    == (evidence.counted_matches >= (if evidence.is_curved { 4 } else { 3 })
      and not evidence.could_be_chance
      and not evidence.has_loose_end
      and not evidence.has_rival
      and evidence.is_search_finished)
  claim (result == :ambiguous) == evidence.has_rival

  if doubts(evidence).is_empty() {
    :confirmed
  } else if evidence.has_rival {
    :ambiguous
  } else {
    :unconfirmed
  }
}
