import ./words { Word }

pub fn wording_of(chosen: [Word]) -> Text { chosen.map(word => word.spelling()).join(" ") }
