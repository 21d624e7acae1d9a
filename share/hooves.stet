// What the server and the page both say about a foot.

pub table Foot | label: Str    | initials: Str {
  left_front   | "Left front"  | "LF"
  right_front  | "Right front" | "RF"
  left_hind    | "Left hind"   | "LH"
  right_hind   | "Right hind"  | "RH"
}

// One kind of problem on one foot.
pub data Finding { kind_id: Text, foot: Foot }

// Each of these feet once, in the order of the chute's columns.
pub fn in_order(feet: [Foot]) -> List<Foot> {
  claim every foot: Foot { result.has(foot) == feet.has(foot) }
  claim every i in 1..result.size { Int(result[i - 1]) < Int(result[i]) }

  Foot.all.filter(foot => feet.has(foot))
}

// Whether the examination form has buttons for a kind. A retired one comes back for a cow who has
// it, so `hers` is what's marked now and what was found last time.
pub fn is_offered(kind_id: Str, is_in_use: Bool, hers: [Finding]) -> Bool {
  is_in_use or hers.any(finding => finding.kind_id == kind_id)
}

// How a finding compares with the cow's previous examination, if she had one that looked for it on
// that foot.
pub table Standing | label: Str {
  new              | "New"
  lingering        | "Lingering"
  first_exam       | "First exam"
}
