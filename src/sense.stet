// A sense is one meaning of one Quechua form in one region.
import ./gloss { Gloss, Language }

// `line` is where the sense is in the dictionary file. `region` is empty if none was recorded.
pub type Sense {
  pub readonly line: Size,
  pub readonly form: Text,
  pub readonly region: Text,
  pub readonly spanish: Gloss,
  pub readonly english: Gloss,
}

pub fn Sense.new(line: Size, form: Str, region: Str, spanish: Str, english: Str) -> Sense {
  claim result.form == form and result.region == region
  claim result.spanish.recorded == spanish and result.english.recorded == english

  Sense {
    line,
    form,
    region,
    spanish: Gloss.new(:spanish, spanish),
    english: Gloss.new(:english, english),
  }
}

pub fn Sense.gloss(self, language: Language) -> read Gloss {
  match language {
    :spanish => @spanish
    :english => @english
  }
}

pub fn Sense.region_label(self) -> Str {
  if @region.is_empty() { "(no region)" } else { @region }
}
