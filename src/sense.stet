// A sense is one meaning of one Quechua form in one region.

// `line` is where the sense is in the dictionary file. `region` is empty if none was recorded.
pub type Sense {
  pub readonly line: Size,
  pub readonly form: Text,
  pub readonly region: Text,
  pub readonly spanish: Text,
  pub readonly english: Text,
}

pub fn Sense.new(line: Size, form: Str, region: Str, spanish: Str, english: Str) -> Sense {
  claim result.form == form and result.region == region

  Sense { line, form, region, spanish, english }
}

pub fn Sense.region_label(self) -> Str {
  if @region.is_empty() { "(no region)" } else { @region }
}
