// What the server and the page both say about a foot.

pub table Foot | label: Str    | initials: Str {
  left_front   | "Left front"  | "LF"
  right_front  | "Right front" | "RF"
  left_hind    | "Left hind"   | "LH"
  right_hind   | "Right hind"  | "RH"
}

// One kind of problem on one foot.
pub data Finding { kind_id: Text, foot: Foot }

// How a finding compares with the cow's previous examination, if she had one.
pub table Standing | label: Str {
  new              | "New"
  lingering        | "Lingering"
  first_exam       | "First exam"
}
