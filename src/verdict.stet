// Decides how far the best alignment can be trusted.
import json { Json }
import ./calibration { Shape }

pub type Doubt = too_few_matches | could_be_chance | loose_end | rival | search_unfinished

pub Doubt is Json

pub table explain(doubt: Doubt, shape: Shape) -> Str {
  :too_few_matches   | :straight => "It takes at least three matched peaks to confirm a calibration."
  :too_few_matches   | :curved   => "With max_bow, it takes at least four matched peaks to confirm a calibration."
  :could_be_chance   | _         => "Lists this long could line up this well by chance."
  :loose_end         | _         => "The first or last named peak isn't where the others put it, and may be a stray."
  :rival             | _         => "A different alignment fits nearly as well."
  :search_unfinished | _         => "The search was cut short, so send fewer peaks or lines, or try a wider or tighter tolerance."
}

pub type Status = confirmed | ambiguous | unconfirmed

pub Status is Json

pub data Evidence {
  shape: Shape,
  counted_matches: Size,  // Close matches count as one.
  could_be_chance: Bool,
  has_loose_end: Bool,
  has_rival: Bool,
  is_search_finished: Bool,
}

pub fn doubts(evidence: Evidence) -> List<Doubt> {
  Doubt.all.filter(doubt => applies(doubt, evidence))
}

fn applies(doubt: Doubt, evidence: Evidence) -> Bool {
  has_enough = evidence.counted_matches >= evidence.shape.needed_matches()
  match doubt {
    :too_few_matches => not has_enough
    :could_be_chance => evidence.could_be_chance and has_enough
    :loose_end => evidence.has_loose_end
    :rival => evidence.has_rival
    :search_unfinished => not evidence.is_search_finished
  }
}

pub fn status(evidence: Evidence) -> Status {
  claim (result == :confirmed)
    == (evidence.counted_matches >= (if evidence.shape == :curved { 4 } else { 3 })
      and not evidence.could_be_chance
      and not evidence.has_loose_end
      and not evidence.has_rival
      and evidence.is_search_finished)
  claim (result == :ambiguous) == evidence.has_rival

  if doubts(evidence).is_empty() {
    :confirmed
  } else if evidence.has_rival {
    :ambiguous
  } else {
    :unconfirmed
  }
}
