// How the page names things.

pub fn letter(chamber: Size) -> Text { "{Char(u8(65 + chamber))}" }
