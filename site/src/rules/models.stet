// The five forecast models, and how far ahead they look.

pub const model_count = 5

pub table Model | label: Str | character: Str {
  atlas         | "Atlas"    | "The global flagship"
  boreal        | "Boreal"   | "Built on Atlas's core"
  cirrus        | "Cirrus"   | "Sharp at first, often down"
  dynamo        | "Dynamo"   | "Drifts warm and cold"
  elder         | "Elder"    | "Old statistics, no physics"
}

pub const longest_lead = 6

// How many days before its day a forecast is issued.
pub type Lead = Int where 1 <= it <= longest_lead

pub table Range | label: Str | span: Str  | middle_lead: Lead {
  near          | "Near"     | "1–3 days" | 2
  distant       | "Distant"  | "4–6 days" | 5
}

pub fn range_of(lead: Lead) -> Range {
  if lead <= 3 { :near } else { :distant }
}

expect Model.all.size == model_count
expect range_of(3) == :near and range_of(4) == :distant
